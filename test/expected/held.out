  0.000  > elect n1
  0.000  > settle
  0.010  n1 leads term 1
  0.012  log 1 [0.010] tick
  0.068  > ann append milk
  0.068  > settle
  0.069  ann sends open to n1
  0.085  log 2 [0.078] ann opens session 2
  0.094  ann sends #1 to n1
  0.109  log 3 [0.097] ann#1 append milk: EXECUTED, added at 0
  0.111  ann hears #1: added at 0
  0.111  ann sends a receipt to n1
  0.118  log 4 [0.114] receipt from ann; frees #1
  0.173  > isolate ann
  0.173  > ann append eggs
  0.173  > wait 100ms
  0.174  ann sends #2 to n1
  0.273  > heal
  0.273  > ann remove 1
  0.273  > wait 100ms
  0.274  ann sends #3 to n1
  0.278  log 5 [0.275] ann#3 remove 1: HELD, waiting for #2
  0.373  > crash n1
  0.373  > elect n2
  0.373  > wait 500ms
  0.389  n2 leads term 2
  0.399  log 6 [0.389] tick
  0.474  ann resends #2 to n2
  0.490  log 7 [0.483] ann#2 append eggs: EXECUTED, added at 1
  0.490  log 7 [0.483] ann#3 remove 1: EXECUTED, removed eggs
  0.491  ann hears #3: removed eggs
  0.493  ann hears #2: added at 1
  0.493  ann sends a receipt to n2
  0.505  log 8 [0.494] receipt from ann; frees #2 #3
  0.873  > settle

request  edit         in the log                client heard
ann#1    append milk  executed at 3             added at 0
ann#2    append eggs  executed at 7             added at 1
ann#3    remove 1     held at 5, executed at 7  removed eggs

session  client  state
2        ann     live, with 0 saved replies

The list on every replica: [milk]
3 requests, 3 copies in the log: 3 executed, 0 replayed, 0 refused.
1 request held: 1 executed, 0 dropped.
Every rule held.
