# ann's request runs, but she's cut off before she hears the reply. Her session expires while n3
# is down, and n2's clock is an hour fast. All three replicas still expire it at the same position,
# and her retry is refused.
clients ann
timeout 500ms

clock n2 +1h
ann append milk
settle

deafen ann
ann append eggs
wait 100ms
isolate ann
crash n3
wait 600ms
restart n3
heal
settle

# Her next edit opens a new session.
ann append tea
