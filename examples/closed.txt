# ann closes her session, but the answer is lost, and her retry finds the session already gone.
# The edit that she's given after the close goes in a new session.
clients ann
timeout 1h

ann append milk
settle

deafen ann
ann close
wait 100ms
heal
ann append eggs
