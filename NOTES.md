# Notes

## Open questions
- **Is the requested moisture also the blend's limit?** SPEC.md speaks of both. Here they're one number: the plant gets as close to it as it can without going over. If all the grain is drier than that, the truck is loaded with the wettest blend there is, and isn't refused.
- **Does the limit apply to the whole truck, or to every moment of loading?** Here it's the whole truck, by weight. So a wet layer may be drawn to reach a dry one above it.
- **What is "quality"?** Here it's the percentage of damaged kernels. It's kept for each layer and reported for each shipment, but no blend is refused for it.
- **Who may call?** SPEC.md names no users, so there's no sign-in, and the server listens only on the loopback address.

## Rules that must always hold
1. Different crops never share a bin.
2. The spout never turns while grain is flowing, and that includes grain still riding up the lift.
3. Every kilogram shipped traces to one delivery. None is lost, invented or shipped twice.
4. Grain leaves a bin from the bottom, in the order that it came in.
5. No truck leaves wetter than its limit, or with another crop or weight than was ordered.
6. A blend is refused as too wet only when no way of drawing from the bins could meet its limit.
7. A bin never overflows.
