# Interest Curve Worksheet

A web page, written in Stet, that builds an interest curve from bond prices. SPEC.md has the brief.
