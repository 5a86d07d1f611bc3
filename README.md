# Bicycle garage space counts
An HTTP service that turns a bicycle garage's unreliable rack sensors into honest free-space signs.
