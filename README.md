# Slowly Toward the Jelly

Catch drifting sea creatures with a submersible's arm, in a terminal.
