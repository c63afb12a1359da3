# Cave layer recording

A TCP dialogue that builds a cave's sequence of deposits from excavators' observations.

    stet build
    tmp/main --listen 127.0.0.1:7000 --data data
