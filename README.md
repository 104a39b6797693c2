# Grain Bin Blending Plant

This TCP server plays the grain store of a farm cooperative, where every delivery differs in moisture and quality. Its main job is to load a truck at the moisture that a buyer asks for, and to say which deliveries the grain came from.

Deliveries are tipped into four pits, ride up a bucket lift, and fall through a rotating spout into one of up to 24 bins. Each bin keeps its grain as layers that leave from the bottom. To load a truck, the plant meters several bins' gates together, and adjusts them as new layers emerge.

[Blending](#blending-a-shipment) comes first here. After it come [the requests](#requests), [waits](#waiting-for-a-machine), [moves](#moving-grain-between-bins), [early departures](#sending-a-truck-off-early), [errors](#errors), [exit codes](#stopping-and-exit-codes), [saved data](#saved-data), [timings](#how-long-it-takes), [memory](#memory), and what's [proved](#whats-proved) or [only tested](#whats-only-tested). NOTES.md has the finer rules.

## Running it

    stet build
    tmp/main --port 7000 --speed 1000

`--speed` is how many times faster than life the machinery runs, from 1 (the default) to 10000. The plant is saved in the folder `--data`, which is `data` by default. The server listens only on 127.0.0.1, and has no sign-in.

## Blending a shipment

Connect with any line-based client, such as `nc 127.0.0.1 7000`, and type what follows each `>`. This builds two bins, stores three deliveries of corn at 12%, 13% and 18% moisture, and ships 20 tonnes at 14%.

    > BUILD 1 500000
    OK
    > BUILD 2 500000
    OK
    > RECEIVE ames-1 1 corn 6000 12 1
    OK
    > RECEIVE boone-1 2 corn 18000 13 2
    OK
    > RECEIVE colo-1 3 corn 18000 18 6
    OK
    > LIFT 1 1
    OK kg=6000
    > WAIT lift
    OK
    > LIFT 2 1
    OK kg=18000
    > WAIT lift
    OK
    > AIM 2
    OK
    > WAIT spout
    OK
    > LIFT 3 2
    OK kg=18000
    > WAIT lift
    OK
    > SHIP mill-1 corn 20000 12.5
    ERR too_wet the driest blend would be 12.70
    > SHIP mill-1 corn 20000 14
    OK 3
    blend crop=corn kg=20000 moisture=14.00 damage=2.74
    bin 1 crop=corn kg=14800 moisture=12.60 damage=1.60
    bin 2 crop=corn kg=5200 moisture=18.00 damage=6.00
    > WAIT truck
    OK
    > SHIPMENT mill-1
    OK 5
    order crop=corn kg=20000 moisture=14.00
    loaded crop=corn kg=20000 moisture=14.00 damage=2.74
    from delivery=ames-1 crop=corn kg=6000 moisture=12.00 damage=1.00
    from delivery=boone-1 crop=corn kg=8800 moisture=13.00 damage=2.00
    from delivery=colo-1 crop=corn kg=5200 moisture=18.00 damage=6.00
    > GATES mill-1
    OK 2
    setting 1 crop=corn kg=9000 moisture=14.00 damage=2.67 gates=1:6000,2:3000
    setting 2 crop=corn kg=11000 moisture=14.00 damage=2.80 gates=1:8800,2:2200

When the 13% layer reached bin 1's gate, the wet bin's share fell from a third to a fifth, and the stream stayed at 14%.

These are the rules of a blend:

- The moisture that you ask for is both the aim and the limit. If all the grain is drier than that, the truck gets the wettest blend there is.
- The limit holds for the whole truck, by weight, so a wet layer may be drawn to reach a dry one above it.
- An order is refused as too wet only if no way of drawing from its bins would meet the limit. Reported averages are rounded up to two places, so ordering at the moisture that the refusal names will work, if the bins haven't changed.
- A blend comes within the swap of one kilogram of the limit, so a tiny order may be much drier than you asked. It doesn't prefer a matching bin, the fewest bins or the oldest grain.
- A blend counts only the grain that's already in the bins, and isn't promised to the truck in the bay. One truck is loaded at a time, and a bin can be filled while it's drawn.
- `QUOTE` lists the blend that `SHIP` would load, but reserves nothing.
- Damage is the percentage of damaged kernels. It's kept for each layer and reported for each shipment, but nothing is refused for it.

## Requests

A request is one line of words. The reply is `OK …` or `ERR word explanation`, and a listing is `OK n` followed by n lines.

| Request | What it does |
|-|-|
| `BUILD bin kg` | Puts a bin of that capacity under one of the spout's outlets, 1 to 24. |
| `RECEIVE ticket pit crop kg moisture damage` | Tips a delivery into an empty pit, 1 to 4. |
| `AIM bin` | Starts turning the spout, at one outlet a second. In a new plant it's at outlet 1. |
| `LIFT pit bin` | Starts moving the pit's grain, at 50 kg a second, and says how much will move. The spout has to be at rest over that bin. |
| `MOVE from to kg` | Starts lifting up to `kg` from the bottom of one bin to the top of another, or of the same one, and says how much will move. The spout has to be at rest over `to`. |
| `STOP` | Stops taking grain from the pit, or from a move's bin. The buckets take up to 10 seconds more to empty. |
| `SHIP ticket crop kg moisture [bin …]` | Lists a blend, and starts loading it at up to 100 kg a second. It draws on the named bins, or else on any that hold the crop. |
| `QUOTE crop kg moisture [bin …]` | Lists the blend, and loads nothing. |
| `FINISH ticket` | Ends that shipment's loading as soon as its moisture limit allows, and says what weight the truck leaves with. |
| `WAIT spout`, `WAIT lift`, `WAIT truck` | Replies once the job that the machine is doing has ended, or at once if it's idle. |
| `STATUS` | Lists what the spout, the lift and the loading bay are doing. |
| `PITS`, `BINS` | List the pits that hold grain, or all the bins. |
| `BIN bin` | Lists a bin's layers, from the bottom up. |
| `SHIPMENT ticket` | Lists the order, what's on the truck, and the deliveries that it came from. |
| `GATES ticket` | Lists a shipment's settings of the gates, with the kilograms that each bin passes at each. |
| `DELIVERY ticket` | Lists where every kilogram of a delivery is now. |

Weights are whole kilograms, up to 100,000 for a truck and 1,000,000,000 for a bin or a move. Moisture and damage are percentages with up to two decimal places. Tickets and crops are up to 32 lower-case letters, digits and hyphens.

## Waiting for a machine

A `WAIT` is for the job that's under way when the plant takes up the request, whoever started it. Its `OK` doesn't promise that the machine is still idle, since another job may have begun.

- The lift's job ends when it has nothing more to scoop and its buckets are empty, also after `STOP`. Each accepted `LIFT` or `MOVE` is a new job.
- A truck's job ends when it has its whole order, or the weight that `FINISH` gave.
- The spout's job ends when it comes to rest. Aiming it elsewhere while it turns carries on the same job.

## Moving grain between bins

`MOVE` takes grain from the bottom of a bin to the top of one, to uncover the dry grain above a wet load, or to free a bin for another crop. After the example above, the spout is still over bin 2, so this empties bin 1:

    > MOVE 1 2 500000
    OK kg=9200
    > WAIT lift
    OK
    > BIN 2
    OK 2
    layer delivery=colo-1 crop=corn kg=12800 moisture=18.00 damage=6.00
    layer delivery=boone-1 crop=corn kg=9200 moisture=13.00 damage=2.00

A move takes no more than `from` holds. Into another bin, it takes no more than there's room for, and ends with the layer that would be the 1,000th there. It has the pace of `LIFT`, but may lose a second at each layer's edge, since a bucket holds grain from only one. It's refused with the first that applies of `missing`, `bin_empty`, `other_crop`, `bin_full`, `gate_in_use`, and `flowing`, `turning` or `misaimed`.

A bin's gate serves one job at a time. `MOVE` gets `ERR gate_in_use` if the truck in the bay has grain still to come from `from`. A move keeps that gate until its buckets are empty, even after `STOP`. Until then, `SHIP` and `QUOTE` leave `from` out, and get `ERR gate_in_use` if they name it. They may use the grain that has landed in `to`, if that's another bin.

## Sending a truck off early

`FINISH` ends a loading before the truck has its whole order. The reply is `OK kg=N`, where N is the weight that it leaves with, which may be 0. A ticket that no shipment has gets `ERR missing`.

- A truck that's empty or within its moisture limit leaves at once.
- **One that's over its limit goes on loading until it's within it,** so send `WAIT truck` before it drives off. It takes the least of its blend that will do, which may be all of it. With a limit of 16, a truck that has begun on 6,000 kg at 18%, under grain at 13%, gets `OK kg=10000`.
- That weight is exact whenever the extra kilograms times the layers still to come is at most 100,000,000, so always with up to 1,000 layers, or up to 4,166 kg. Beyond that, it takes the least that will do in whole 20 kg steps from each bin, or all the rest if none will.
- Grain that isn't loaded stays in its bins, and is free at once for other jobs. The ticket stays used, and `SHIPMENT` keeps the order as it was placed. Once the truck has left, `GATES` lists only what passed.
- Sent again, or for a truck that has left, it gives that truck's weight and changes nothing.

## Errors

A refused request changes nothing. These refusals leave the connection open:

| Word | What it means |
|-|-|
| `args` | The command has too few arguments, or too many. |
| `bad` | An argument is malformed or out of range. |
| `exists` | That outlet already has a bin, or that ticket has been used. |
| `missing` | There's no such bin or ticket. |
| `pit_in_use` | The pit still holds another delivery. |
| `pit_empty` | There's nothing in the pit to lift. |
| `bin_empty` | There's nothing in the bin to move. |
| `bin_full` | The bin is at its capacity, or has 1,000 layers. |
| `other_crop` | The bin holds another crop. |
| `flowing` | The lift is running, so the spout can't turn, and no other lift or move can start. |
| `turning` | The spout is still turning. |
| `misaimed` | The spout is at rest over another bin. |
| `short` | The bins that the order may use don't have that much of the crop to give. |
| `too_wet` | No blend meets the limit. The reply names the lowest limit that would work. |
| `bay_in_use` | Another truck is being loaded. |
| `gate_in_use` | The bin's gate is serving a move or a truck. |
| `changed` | While the blend was being worked out, a move took one of its gates, or a truck or a move took some of its grain. Send the `SHIP` again. |
| `no_memory` | There's too little memory to work out this order. Raise the limit, or order less or from fewer bins. |

The server closes the connection after these:

| Word | What it means |
|-|-|
| `unknown` | The line isn't a command. Commands are in capitals. |
| `too_long` | The line has more than 1,024 bytes. |
| `overloaded` | The server is too busy. Send the request again on a new connection. |
| `down` | The server can't finish the request, as when its disk or its memory is full. |

It also closes a connection that has been silent for a minute between requests, and sends no line.

### Sending a request again

After `ERR down` or no reply, a change may or may not have been saved. It's safe to send `RECEIVE` or `SHIP` again, since a ticket that has been used gets `ERR exists`, and to send `FINISH` again. **Sending `MOVE` again moves more grain,** since it has no ticket. So first look at `STATUS` and `BIN` to see whether it was accepted.

## Stopping and exit codes

Ctrl-C or SIGTERM stops the server cleanly. When it can't start, it says why on standard error.

| Code | What it means |
|-|-|
| 0 | It was stopped cleanly. |
| 1 | It failed for a reason that has no other code, such as a port that's in use, or too little memory to start. |
| 2 | An option is wrong, or the data is of a kind that this build can't keep. |
| 3 | Another server is using the data folder. |
| 4 | The saved data is damaged. |
| 101, 102, 143 | Stet's runtime ended it, after a panic, on running out of memory, or because a shutdown interrupted a write. |

## Saved data

A change is on disk before its reply is sent. After a restart or a crash, the plant carries on from where it was, even partway through a job. While the disk is full, jobs pause and changes get `ERR down`.

**A data file that's cut short after a crash opens as an earlier plant,** without the changes that were cut off, and only the log says so. After a clean stop, the same cut is refused with exit code 4. So is a file that's too short to hold any earlier plant.

## How long it takes

An ordinary blend takes a few milliseconds to find. The largest, of 100 tonnes from 24 bins of 1,000 layers, have taken from 8 to nearly 40 seconds, depending on the machine and its load. The hardest order in slow/largest.py has taken 43. Other callers are served meanwhile.

A `SHIP` or `QUOTE` that can draw on only one bin, or that's refused as `short`, never waits for a turn. Any other takes a turn if its kilograms times the layers that it could reach is over 25,000,000. Those are the layers within its weight of the bottom of each bin that it may use. Such blends are worked out two at a time, and one that has waited 30 seconds gets `ERR overloaded`.

The whole plant waits while a `FINISH` is worked out. That usually takes a few milliseconds, and about a second at worst, or a few on a busy machine.

## Memory

The limit is `STET_MEMORY` if that's set, as in `STET_MEMORY=128M`, and otherwise the machine's memory. With a small plant, 48 MB is enough for any order. With 24,000 layers that are all due on one truck, 64 MB is enough to load it or send it off, and 128 MB leaves room to go on working.

- Every delivery and shipment is kept for good, and in memory, at about 600 bytes for the two. Once about three quarters of the limit is in use, a request that adds a record gets `ERR down`, and a job that's under way pauses until there's room.
- An order that doesn't fit gets `ERR no_memory` at once. Any other request that needs more memory than is left loses its connection with no reply.
- The server refuses to start if it would be using more than seven eighths of the limit.

Nothing that was saved is lost in any of these cases, so restart with more memory. NOTES.md says just how much each of them needs.

## What's proved

A proof covers every input, where a test tries only some. The numbers in brackets are those of the rules in NOTES.md.

### The whole plant

These are true of a new plant, and every change that the server can make keeps them true (src/proofs/soundness.stet).

- Each delivery's kilograms in the pits, the lift, the bins and the trucks add up to what was received, with the same crop, moisture and damage. There's no other grain (3).
- The cargo on record for each truck that has left has the ordered crop, and is no wetter than its limit. It has the ordered weight, or else the one that its own `FINISH` gave, which is never more (5).
- Deliveries, orders, the weights that `FINISH` gave and the cargo of trucks that have left are never changed.
- An accepted `LIFT`, `MOVE` or `SHIP` never jams (8). The grain that it needs is still there, and the bin under the spout has room and no other crop. The machinery can't crash the server, unless one of the store's own checks fails.
- A truck never takes grain from a bin that's being moved from, or from the lift's buckets (11).
- The run-time checks on weights, history and cargo (below) never refuse a change, at any weight, moisture, damage or number of layers (8). Nor do they crash, unless one of the store's own checks fails or a total overflows.
- Loading finishes, since each second of it loads at least a kilogram. That the clock keeps running, and that a second usually loads 100 kg, are only tested.
- A machine has the same job until it comes to rest, and no later job is taken for one that has ended (9). That a `WAIT` watches the right job, and replies just when it ends, is only tested.

### Its parts

Unless a rule says more, it's proved of the answer that a step gives, and it's only tested that the step doesn't crash instead.

- **A bin** never holds two crops (1), or more than its capacity (7). A pour adds exactly what was poured, on top, and a draw takes exactly what was drawn, from the bottom (4).
- **The spout** never turns with grain in the lift, or in a second when any is scooped or poured (2). It can be aimed at any bin whenever the lift isn't running, even while a truck loads, and then heads for that bin.
- **`LIFT`** is accepted exactly when the pit has grain, the lift is idle, the spout is at rest over the named bin, and that bin isn't full and has no other crop. It sets out to move all that fits. That it doesn't end short of that is only tested.
- **`MOVE`** is accepted exactly when `from` has grain and owes none to the truck, the lift is idle, the spout is at rest over `to`, and that bin has no other crop, has fewer than 1,000 layers, and has room or is `from`. It sets out to move the weight that was asked for, or as much of it as `from` holds and `to` can take. That `to` then never has more than 1,000 layers is only tested.
- **Each second of a move** takes grain only from the bottom of `from`, and puts grain only on top of `to`, with every kilogram in the order that it left. The move can't end while any of its weight is still to be scooped, or in the buckets (10). That grain joins a layer of its own delivery is only tested.
- **`STOP`** leaves nothing more to be scooped, and a move's buckets as they were.
- **`BUILD`** is accepted exactly when the outlet has no bin, and makes an empty one of the given capacity.
- **`RECEIVE`** is accepted exactly when the ticket is new and the pit is empty, and records the load that it's given.
- **A blend** is found whenever some way of drawing from its bins would meet the limit, and the search always ends without a crash (6). A refusal as too wet names the lowest limit that would work.
- **A blend's grain** has the ordered crop and weight, and is within the limit. It's less than a kilogram of water below the limit, unless no wetter blend exists. That's 0.005 points on 20 tonnes, but a whole point on 100 kg, so a tiny order may be much drier than was asked.
- **A blend's bins** are all of those that the order may use: the named ones, or else any with the crop, but never one that's being moved from. For a `QUOTE` while a truck is loading, it's only tested that just that truck's grain is left out.
- **A planned blend** starts loading exactly when its ticket is new, the bay is empty, no move has one of its gates and its layers are still at the bottom of their bins.
- **`FINISH`** is accepted exactly when a shipment has the ticket. It moves no grain, and leaves the lift, the spout and other trucks alone. It changes nothing if it's a repeat, or the truck has left (13).
- **After `FINISH`,** a truck that's within its limit leaves at once. Any other takes the fewest kilograms of its own blend that bring it within the limit, if those times the layers still to come is at most 100,000,000. It never takes more than any whole 20 kg steps from each bin that would do (14).
- **The gates** are never set to pass more than the layer that's at them, and each setting finishes some layer, unless `FINISH` shortens it.
- **Averages** of moisture and damage are by weight, and rounded up to the next 0.01. Choosing the layers that a report averages is only tested.

### Where the proofs stop

- They cover the plant's steps. Reading a request, starting the right step and wording the reply are only tested.
- `BUILD`, `RECEIVE`, `AIM`, `LIFT`, `MOVE` and `FINISH` are proved never to hand the plant other values than the request's. For the order and the bins of `SHIP` and `QUOTE`, that's only tested.
- They assume that the store gives back what was saved, and that memory, disk space and time don't run out. So a request that's called accepted above may still get `ERR down` or `ERR overloaded`.
- A saved plant isn't checked as a whole at startup. They assume that it already kept the rules of the whole plant.

## What's checked at run time

The first three rules of the whole plant are also checked on what each change edits, and a change that breaks one isn't saved. Each scoop, pour and draw is checked too, and a failure pauses the machinery.

## What's only tested

Tests check these, and no proof does:

- Requests are parsed, replies are worded and refusals are chosen as this page says, and the reports add up.
- The spout arrives and the lift finishes, and each machine takes as long as it should.
- The gates keep the stream even, and `GATES` lists what passed, also after `FINISH` (12).
- The store's own checks, on keys and on the size of a row or a change, let every tick through. That's tried with any weight, moisture and damage, and with 1,000 layers in a move and on a truck.
- Slow blends, and callers who hang up, don't keep others from being served (15).
- An order that doesn't fit gets `ERR no_memory`, the server either answers or refuses to start, and too little memory loses nothing (16). The amounts of memory and the timings are measured.
- A refused request changes nothing. Races, crashes and disk failures lose nothing, while lifting, moving, loading or sending a truck off.
- The exit codes from 0 to 4, and what becomes of a data file that's cut short, are as given above.

Beside the proofs, blends are compared with a plain search, and gates are run to the end, on as many as 24 bins, with 1 kg beside 99,999 kg and moistures 0.01 apart. A model follows every kilogram through random days at the plant.

## Running the checks

`stet prove --thorough` proves the claims, and `stet test --thorough --scripts` runs the tests. The scripts in slow/ take minutes each, so they're run by hand, as in `PROGRAM=tmp/main slow/largest.py`.

- slow/largest.py times the largest blends, loads 24,000 layers onto one truck, sends a wet truck off with 23,000 still to come, and moves 10,000 tonnes in 1,000 layers.
- slow/turns.py sends orders behind the slowest blends.
- slow/start_memory.py starts the largest plants with little memory.
