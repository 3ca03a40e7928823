# waitspots

A Stet package that tells couriers where to wait. SPEC.md says what it's for.
