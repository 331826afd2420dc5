# The leader runs two requests and crashes, and ann never hears its replies.
# The next leader replays them from the session table.
clients ann

ann append milk
settle

deafen ann
ann append eggs
ann remove 0
wait 100ms
crash n1
heal
elect n2
wait 500ms
