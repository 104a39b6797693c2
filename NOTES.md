# Notes

## Rules that must always hold
1. Different crops never share a bin.
2. The spout never turns while grain is flowing through it, or still riding up the lift. It may turn while a truck loads, since that grain doesn't pass through it.
3. Every kilogram shipped traces to one delivery. None is lost, invented or shipped twice.
4. Grain leaves a bin from the bottom, in the order that it came in.
5. No truck leaves wetter than its limit, or with another crop than was ordered, even after `FINISH`. It leaves with the ordered weight, or else with the N that its `FINISH` gave, which is never more.
6. A blend is refused as too wet only when no way of drawing from the bins that it may use could meet its limit.
7. A bin never overflows.
8. A lift, a move or a loading that was answered with `OK` never jams. No check of the plant's own stops it, at any weight, moisture, damage or number of layers that the limits allow, so long as the plant was sound.
9. A `WAIT` never replies `OK` before its job has ended, and is never held for a later job.
10. A move puts on top of `to` exactly the layers that it took from the bottom of `from`, in the same order. Unless it's stopped, they weigh the N of its reply, even if a truck has made more room since.
11. A move and a truck never take each other's grain. A bin's gate serves one job at a time.
12. Once a truck has left, `SHIPMENT`, `GATES` and `DELIVERY` agree on what it took.
13. `FINISH` never affects another truck, the lift or the spout. Sent again, it gives the same N and changes nothing.
14. After `FINISH`, a truck that's over its limit takes only the grain of its own blend, and the fewest kilograms that will do, if those times the layers still to come is at most 100,000,000. Beyond that, it takes no more than the least that would do in whole 20 kg steps from each bin, by the grain's true moisture. It takes all the rest only if no lighter steps would do.
15. Slow blends never hold up a `SHIP` or `QUOTE` that can draw on only one bin, or that's refused as `short`. README.md says which others take turns.
16. Too little memory never costs saved grain or records.

## Other rules
- What doesn't fit in a bin when `LIFT` starts, or is left by `STOP`, stays in the pit and can go to another bin.
- A bin takes any crop once it's empty. It's never removed or resized.
- At 1,000 layers a bin is full, even for the rest of its top layer's delivery, or for a move within it. Below that, grain that joins the top layer isn't a new one, and a move within one bin needs no room.
- The spout goes the shorter way around. To the opposite outlet, it goes toward the higher numbers.
- While a truck takes the kilograms of rule 14, `STATUS` counts toward the N of its `FINISH`. The gates' current setting carries on, less any grain that's no longer to pass.
- Deliveries and shipments have separate tickets.
- The machinery stands still while the server is down or can't save, and that time isn't made up.
- A caller that closes its sending side during a `WAIT` still gets its reply, unless such callers already hold a quarter of the server's connections. Then it gets `ERR overloaded`.
- A shutdown closes a connection with no reply to a `WAIT`, or to a blend that takes more than a few seconds longer to find.

### How much memory is needed
- An order from several bins needs 150 bytes for each layer that it could reach. Beside that, it needs 8 × (bins + 4) bytes for each kilogram ordered, or 600 bytes for each layer that it could load, if that's more. So 25 tonnes from 24 bins needs about 6 MB, 100 tonnes 22 MB, and no order more than 26 MB. One from a single bin needs about 1 MB, and any order first needs up to 7 MB to read the bins.
- An order has to fit in three quarters of the limit, along with the plant and up to 5 MB of the program. One that would fit by itself waits up to 30 seconds for other orders to free their memory, and then gets `ERR overloaded`. One that only just fits may get `ERR no_memory` while they're being worked out.
- A job also pauses if there's no room for the next second's work, which can come before memory is full for a truck of thousands of layers.
- To start, the server counts the plant, the program and 450 bytes more for each layer that a truck has still to come. A plant that filled its own limit still starts under it.
- A plant of 24,000 layers with the longest names, all due on one truck, is refused below about 30 MB. Between that and 64 MB, `STOP`, `FINISH` and long reports are the likeliest to lose their connection, but any request can while the truck is in the bay.
