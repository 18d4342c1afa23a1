# Betting on the Geysers

A wagering game for three to eight players, over TCP. SPEC.md describes it.

    stet build
    tmp/main --listen 127.0.0.1:9000
