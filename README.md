# Refused Freight Charges

An air parcel carrier's billing service: an HTTP API on Postgres, written in Stet.
