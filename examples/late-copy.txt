# ann's first try is held up in the network. Her retry runs, she reports the reply, and it's freed.
# When the first try arrives at last, it's refused, though there's no saved reply to find.
clients ann

ann append milk
settle

delay ann 1s
ann append eggs
wait 1ms
heal
