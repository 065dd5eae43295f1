# Affiliate commission statements

An HTTP service on Postgres that works out what a shop owes the publishers who refer its sales.
