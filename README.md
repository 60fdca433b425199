# Offline Code Notebook

An HTTP service that merges edits to a shared programming notebook, and decides which uploaded
results still match the code and inputs that produced them. It never runs any code.
