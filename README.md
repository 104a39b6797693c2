# Grain Bin Blending Plant

A TCP server that plays a grain store, and blends shipments to a requested moisture.

    stet build
    tmp/main --port 7000
