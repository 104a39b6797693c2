# Notes

## Rules that must always hold
1. Different crops never share a bin.
2. The spout never turns while grain is flowing through it, or still riding up the lift. It may turn while a truck loads, since that grain doesn't pass through it.
3. Every kilogram shipped traces to one delivery. None is lost, invented or shipped twice.
4. Grain leaves a bin from the bottom, in the order that it came in.
5. No truck leaves wetter than its limit, or with another crop than was ordered, even after `FINISH`. It leaves with the ordered weight, or else with the N that its `FINISH` gave, which is never more.
6. A blend is refused as too wet only when no way of drawing from the bins that it may use could meet its limit.
7. A bin never overflows.
8. A lift, a move or a loading that was answered with `OK` never jams. No check of the plant's own stops it, at any weight, moisture, damage or number of layers that the limits allow, so long as the plant was sound.
9. A `WAIT` never replies `OK` before its job has ended, and is never held for a later job.
10. A move puts on top of `to` exactly the layers that it took from the bottom of `from`, in the same order. Unless it's stopped, they weigh the N of its reply.
11. A move and a truck never take each other's grain. A bin's gate serves one job at a time.
12. Once a truck has left, `SHIPMENT`, `GATES` and `DELIVERY` agree on what it took.
13. `FINISH` never affects another truck, the lift or the spout. Sent again, it gives the same N and changes nothing.
14. After `FINISH`, a truck that's over its limit takes only the grain of its own blend, and the fewest kilograms that will do, if those times the layers still to come is at most 100,000,000. Beyond that, it takes no more than the lightest load of whole 20 kg steps from each bin that would do, by the grain's true moisture. It takes all the rest only if no lighter steps would do.
15. Slow blends never hold up a `SHIP` or `QUOTE` that can draw on only one bin, or that's refused as `short`. README.md says which others take turns.
16. Too little memory never costs saved grain or records.

## Other rules
- A pit holds one delivery at a time. What doesn't fit in a bin when `LIFT` starts, or is left by `STOP`, stays in the pit and can go to another bin.
- A bin takes any crop once it's empty. It's never removed or resized. At 1,000 layers it's full, even for the rest of its top layer's delivery.
- A move's weight is fixed when it's accepted, so room that a truck makes later isn't used. Into another bin, it ends with the layer that would be the 1,000th there, and grain that joins the top layer isn't a new one.
- A move within one bin needs no room, but is refused at 1,000 layers.
- A bucket holds grain from one layer, so a move may lose a second at each layer's edge.
- A move has the gate of `from` until its buckets are empty, even after `STOP`. A truck has a bin's gate only while it has grain still to come from that bin.
- The spout goes the shorter way around, and can be aimed elsewhere while it turns.
- The requested moisture is both the aim and the limit. If all the grain is drier than that, the truck gets the wettest blend there is.
- The limit holds for the whole truck, by weight. So a wet layer may be drawn to reach a dry one above it.
- A blend needn't prefer a matching bin, the fewest bins or the oldest grain. Within the swap of one kilogram is close enough, even for a tiny order.
- Quality is the percentage of damaged kernels. It's kept for each layer and reported for each shipment, but nothing is refused for it.
- One truck is loaded at a time.
- After `FINISH`, a truck that's empty or within its limit leaves at once. Whatever a truck won't take of its blend is free at once.
- While a truck takes the kilograms of rule 14, `STATUS` counts toward the N of its `FINISH`. The gates' current setting carries on, less any grain that's no longer to pass.
- A bin can be filled while it's drawn. A blend counts only grain that's already in the bins, and not promised to the truck in the bay. It leaves out the bin whose gate a move has.
- A quote reserves nothing. `SHIP` gets `ERR changed` if, once its blend has been worked out, a move has one of its gates, or its layers are no longer at the bottom of their bins, because a truck or a move took them.
- Deliveries and shipments have separate tickets.
- Reported averages of moisture and damage are rounded up to two places. So ordering at the moisture that `ERR too_wet` names will work, if the bins haven't changed.
- Records are kept for good, in memory. Once that's full, new ones get `ERR down`.
- An order that needs nearly all the memory that there's room for may get `ERR no_memory` while others are being worked out, though it would just fit by itself.
- A full memory pauses a job, as a full disk does. So does one with no room for the next second's work, which can come sooner for a truck of thousands of layers. The job carries on after a restart with more memory.
- There's no sign-in, and the server listens only on the loopback address.
- The machinery stands still while the server is down or can't save, and that time isn't made up.
- A caller that closes its sending side during a `WAIT` still gets its reply, unless such callers already hold a quarter of the server's connections. Then it gets `ERR overloaded`.
- The server closes a connection after `ERR down`, `ERR overloaded`, a line that isn't a command, a line of over 1,024 bytes, or a minute of silence between requests. A shutdown closes it with no reply to a `WAIT`, or to a blend that takes more than a few seconds longer to find.
