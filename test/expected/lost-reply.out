  0.000  > elect n1
  0.000  > settle
  0.010  n1 leads term 1
  0.012  log 1 [0.010] tick
  0.068  > ann append milk
  0.068  > settle
  0.069  ann sends open to n1
  0.085  log 2 [0.078] ann opens session 2
  0.094  ann sends #1 to n1
  0.109  log 3 [0.097] ann#1 append milk: EXECUTED, added at 0
  0.111  ann hears #1: added at 0
  0.111  ann sends a receipt to n1
  0.118  log 4 [0.114] receipt from ann; frees #1
  0.173  > deafen ann
  0.173  > ann append eggs
  0.173  > ann remove 0
  0.173  > wait 100ms
  0.174  ann sends #2 to n1
  0.174  ann sends #3 to n1
  0.182  log 5 [0.176] ann#3 remove 0: EXECUTED, removed milk
  0.188  log 6 [0.177] ann#2 append eggs: EXECUTED, added at 0
  0.273  > crash n1
  0.273  > heal
  0.273  > elect n2
  0.273  > wait 500ms
  0.279  n2 leads term 2
  0.295  log 7 [0.279] tick
  0.474  ann resends #2 to n2
  0.474  ann resends #3 to n2
  0.479  log 8 [0.477] ann#3 remove 0: REPLAYED, removed milk
  0.483  ann hears #3: removed milk
  0.490  log 9 [0.478] ann#2 append eggs: REPLAYED, added at 0
  0.497  ann hears #2: added at 0
  0.497  ann sends a receipt to n2
  0.517  log 10 [0.505] receipt from ann; frees #2 #3
  0.773  > settle

request  edit         in the log                    client heard
ann#1    append milk  executed at 3                 added at 0
ann#2    append eggs  executed at 6, replayed at 9  added at 0
ann#3    remove 0     executed at 5, replayed at 8  removed milk

session  client  state
2        ann     live, with 0 saved replies

The list on every replica: [eggs]
3 requests, 5 copies in the log: 3 executed, 2 replayed, 0 refused.
Every rule held.
