# Restart From the Right Step

Runs a class's overnight batch jobs and, after a failure, works out how far back each must go to
recreate the files it needs.
