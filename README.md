# Shafts and Bearings That Fit

An HTTP service on Postgres for a repair shop. It pairs measured shafts with bearing sleeves, and finds the least machining that would turn a near miss into a fit.
