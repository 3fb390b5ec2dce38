# Publishers paid when buyers pay

An advertising exchange's HTTP service, on Postgres. It links each line of a buyer's invoice to the publisher behind it, and releases the publisher's share only as that line's money is collected.
