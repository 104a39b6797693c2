# Grain Bin Blending Plant

A TCP server that plays a grain store. Deliveries are tipped into four pits, ride up a bucket lift, and fall through a rotating spout into one of up to 24 bins. Each bin keeps its grain as layers that leave from the bottom. To load a truck at a requested moisture, the plant meters several gates together, and adjusts them as new layers emerge.

## Running it

    stet build
    tmp/main --port 7000 --speed 1000

`--speed` is how many times faster than life the machinery runs, from 1 (the default) to 10000. The plant is saved in the folder `--data` (`data` by default), and carries on from where it was after a restart. It listens on 127.0.0.1, and has no sign-in.

Connect with any line-based client, such as `nc 127.0.0.1 7000`, and type what follows each `>`:

    > BUILD 1 500000
    OK
    > BUILD 2 500000
    OK
    > RECEIVE ames-1 1 corn 6000 12 1
    OK
    > RECEIVE boone-1 2 corn 18000 13 2
    OK
    > RECEIVE colo-1 3 corn 18000 18 6
    OK
    > LIFT 1 1
    OK kg=6000
    > WAIT lift
    OK
    > LIFT 2 1
    OK kg=18000
    > WAIT lift
    OK
    > AIM 2
    OK
    > WAIT spout
    OK
    > LIFT 3 2
    OK kg=18000
    > WAIT lift
    OK
    > SHIP mill-1 corn 20000 12.5
    ERR too_wet the driest blend would be 12.70
    > SHIP mill-1 corn 20000 14
    OK 3
    blend crop=corn kg=20000 moisture=14.00 damage=2.74
    bin 1 crop=corn kg=14800 moisture=12.60 damage=1.60
    bin 2 crop=corn kg=5200 moisture=18.00 damage=6.00
    > WAIT truck
    OK
    > SHIPMENT mill-1
    OK 5
    order crop=corn kg=20000 moisture=14.00
    loaded crop=corn kg=20000 moisture=14.00 damage=2.74
    from delivery=ames-1 crop=corn kg=6000 moisture=12.00 damage=1.00
    from delivery=boone-1 crop=corn kg=8800 moisture=13.00 damage=2.00
    from delivery=colo-1 crop=corn kg=5200 moisture=18.00 damage=6.00
    > GATES mill-1
    OK 2
    setting 1 crop=corn kg=9000 moisture=14.00 damage=2.67 gates=1:6000,2:3000
    setting 2 crop=corn kg=11000 moisture=14.00 damage=2.80 gates=1:8800,2:2200

When the 13% layer reached bin 1's gate, the wet bin's share fell from a third to a fifth, and the stream stayed at 14%.

## The protocol

A request is one line of words. The reply is `OK …` or `ERR word explanation`, and a listing is `OK n` followed by n lines.

| Request | What it does |
|-|-|
| `BUILD bin kg` | Puts a bin of that capacity under one of the spout's outlets, 1 to 24. |
| `RECEIVE ticket pit crop kg moisture damage` | Tips a delivery into an empty pit, 1 to 4. |
| `AIM bin` | Starts turning the spout, at one outlet a second. In a new plant it's at outlet 1. |
| `LIFT pit bin` | Starts moving the pit's grain, at 50 kg a second, and says how much will move. The spout has to be at rest over that bin. |
| `STOP` | Stops taking grain from the pit. The buckets take up to 10 seconds more to empty. |
| `SHIP ticket crop kg moisture [bin …]` | Lists a blend, and starts loading it at up to 100 kg a second. It draws on the named bins, or else on any that hold the crop. |
| `QUOTE crop kg moisture [bin …]` | Lists the blend, and loads nothing. |
| `WAIT spout`, `WAIT lift`, `WAIT truck` | Replies once that machine is idle. |
| `STATUS` | Lists what the spout, the lift and the loading bay are doing. |
| `PITS`, `BINS` | List the pits that hold grain, or all the bins. |
| `BIN bin` | Lists a bin's layers, from the bottom up. |
| `SHIPMENT ticket` | Lists the order, what's on the truck, and the deliveries that it came from. |
| `GATES ticket` | Lists a shipment's settings of the gates, with the kilograms that each bin passes at each. |
| `DELIVERY ticket` | Lists where every kilogram of a delivery is now. |

Weights are whole kilograms, up to 100,000 for a truck and 1,000,000,000 for a bin. Moisture and damage are percentages with up to two decimal places. Tickets and crops are up to 32 lower-case letters, digits and hyphens.

A refused request changes nothing. After `ERR down` or no reply, a change may or may not have been saved. It's safe to send `RECEIVE` or `SHIP` again, since a ticket that has been used gets `ERR exists`.

## What's proved

These are proved of each part of the plant, for every call that doesn't panic.

- **A bin** never holds two crops, or more than its capacity. It gains exactly what's poured in, on top, and loses exactly what's drawn, from the bottom. The crop and the capacity rest on a check at every pour. That `LIFT` refuses in time, so that this check never fails, is only tested.
- **The spout** never turns with grain in the lift, or in a second when any is scooped or poured. It can be aimed whenever the lift isn't running.
- **The lift** starts only with the spout at rest over the named bin, and holds exactly the weight that it has scooped and not yet poured.
- **Loading** releases only the ordered crop, and ends only when it has released the ordered weight, within the moisture limit. That rests on a check of each blend before a gate opens. That each bin gives the layer that the blend expects is checked at every draw.

These are checked at run time, and a change that breaks one isn't saved:

- Each delivery's kilograms in the pits, the lift, the bins and the trucks add up to what was received.
- Deliveries, orders and the cargo of trucks that have left are never changed.
- A truck leaves with the ordered crop and weight, and no wetter than its limit.

The rest is only tested. That includes that a blend is found whenever there is one (compared with trying every load, on small bins), that it's close to the requested moisture, that the gates keep the stream even, that loading finishes, the parsing and the reports, and that races, crashes and disk failures lose nothing.

`slow/largest.py tmp/main` fills every bin with 1,000 thin layers and ships 100 tonnes. Finding that blend takes about 9 seconds, during which other callers are served. An ordinary blend takes a few milliseconds.
