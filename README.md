# Signup Funnel Explorer

A server that finds where accounts drop out of a funnel. It speaks lines of text over TCP.

    stet build
    tmp/main --port 7000 --data data
