# Spares in the Repair Loop

An HTTP service, on Postgres, that follows failed server parts through repair and back, and decides
which edge sites get the working spares.
