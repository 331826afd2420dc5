# ann's append is lost, so the remove that she sends after it is held. Then its leader crashes.
# The next leader takes her retry of the append, runs both in order, and sends both replies.
clients ann
ordered ann

ann append milk
settle

isolate ann
ann append eggs
wait 100ms
heal
ann remove 1
wait 100ms
crash n1
elect n2
wait 500ms
