# The Court of Reversals

A TCP server for a game in which judges rule on silly cases for secret clients. SPEC.md describes it.

    stet build
    tmp/main --listen 127.0.0.1:7777
