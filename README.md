# Fleet Wash Gantry

A simulated wash arch, for testing a depot's control panel over TCP.

    stet build
    tmp/main --listen 127.0.0.1:9000
