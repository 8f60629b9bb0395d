# Wind Tunnel Run Order

An HTTP service that gives a wind tunnel crew its next run and the parts changes for it.
