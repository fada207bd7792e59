# Flyer Walks
A leaflet delivery board, as an HTTP service. SPEC.md says what it's for.
