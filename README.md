# What Failing Runs Share

An HTTP service that finds the smallest combinations of settings common to a test's failures, and the passing runs that come closest. It keeps its data in Postgres.
