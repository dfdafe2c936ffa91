# Moving Day Chains

An HTTP service on Postgres that follows the home sales behind each move into a retirement village.
