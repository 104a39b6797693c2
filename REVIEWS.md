# Reviews

## 2027-01-08, of b9e1bef

I found one minor bug, which needs over 1,000 layers in one order. I saw no panic, no jam, no truck over its limit and no weights that didn't add up.

### Bug: `FINISH` can load the whole order, though steps of 20 kg would do

Input: three bins of corn, where each layer is a delivery of its own.

- Bin 1, from the bottom: 1,001 kg at 16.01%, 1,001 at 13.99, 18 at 15, 40,000 at 16 and 40,000 at 14.
- Bins 2 and 3: 510 layers each, of 1 kg at 15.

At `--speed 1`, send `SHIP t corn 83040 15`. After its first second, when `STATUS` has `kg=100`, send `FINISH t`.

The right answer is `OK kg=2020`, or less. NOTES.md says that such a truck takes whole steps of 20 kg, and all the rest only "if no steps will do". It has 98 kg from bin 1, and 96 more steps from that bin bring it to exactly 15.00.

The program replied `OK kg=83040`, and loaded it all. With 490 layers in each of bins 2 and 3, and an order of 83,000, it replies `OK kg=2004`.

### For the owner to decide

1. **A driver who's called away may still have to take the whole order.** This is the open question in NOTES.md, and ordinary loads reach it. Bin 1 has 6,000 kg at 18% under 9,000 at 13, and bin 2 has 20,000 at 10. A second after `SHIP t corn 15000 15`, with 100 kg on the truck, `FINISH t` gets `OK kg=15000`. Just 60 kg from bin 2 would meet the limit, but only the blend's own grain is used.
2. **Where no steps will do, the search by steps can be far from the least.** In the bug's plant, give bin 1 1,005 kg at 16, 1,005 at 14, 40,000 at 16 and 40,000 at 14, and order all 83,030. `FINISH` gets `OK kg=83030`, where 2,012 would do. NOTES.md allows that.
3. **Shipping can stop before memory is full.** With `STET_MEMORY` at 48 MB, 26 MB in use and corn in 23 bins, `QUOTE corn 100000 15` waited 30 seconds and got `ERR overloaded`, with no other caller. At 33 MB, so did a quote for 25,000 kg, even after a restart. Only the log says that memory is the reason, and README.md says to send it again. A blend needs at most 22 MB, so this matters only with a small limit.
4. **A data file that's cut short after a crash opens as an earlier plant.** After `kill -9`, I cut `state.1` to half of its contents. The server started without the changes in the lost half, and logged only that it had removed 156 bytes. After a clean stop, the same cut is refused with exit code 4. This is the store's way of recovering.
5. Two gaps that the owner has already accepted behave as written. `MOVE` sent twice moves twice the grain. A tiny order can be far drier than asked: from bins at 10% and 18%, 2 kg at 17.9 comes out at 14.00.

### What else I tried

- 742 random shipments ended by `FINISH`, and 174 moves, on the built server with about 470 kills. A separate model agreed with each refusal as too wet or short, with the least weight for 131 trucks that had to top up, and with `BIN`, `GATES`, `SHIPMENT` and `DELIVERY`.
- Six callers racing with two crops for two minutes, through 60 kills. All 1,399 accepted shipments and 192 deliveries added up, and each repeated `FINISH` gave the same weight.
- Odd numbers, bytes and spacing, lines at the length limit or cut short, an HTTP request, tickets that begin alike, a piped script, and a `WAIT` of over a minute.
- A second server on the same folder, also through a link. Data files that were removed, cut, altered or replaced in use. `FINISH` while writes fail, and after they recover.
- Plants that 0f45bf4 and 64b798e saved partway through a lift and a loading. Both opened, and the truck could be sent off.
- 23,000 layers with the longest tickets and crop, loaded onto one truck through two kills. My slowest `QUOTE` took 27 seconds on a busy machine, and my slowest `FINISH` half a second.
- 300 abandoned quotes, each just small enough not to take turns. `STOP` was answered at once, and a small quote in 4 seconds.

## 2027-01-08, second review, of 0090bf6

I found one more minor bug, which needs hundreds of thin layers in a bin and other callers' slow blends. I saw no panic, lost grain or wrong weight. The code hasn't changed since the review above, so its bug is still open.

### Bug: a blend that takes milliseconds can wait behind slow ones, and be refused

Input: the first plant of slow/largest.py, which has 24 bins, each with 1,000 layers of 100 kg of corn. Twelve callers each send `QUOTE corn 100000 15`. Half a second later, another sends `SHIP t corn 60000 20 1`, which draws on one bin.

The right answer is `OK 2` and the blend, at once. NOTES.md says that only blends that take more than about a tenth of a second take turns, and "Quicker ones never wait for a turn". On the idle server, `QUOTE corn 60000 20 1` finds this one in under 0.01 seconds.

The program waited 30 seconds, replied `ERR overloaded` and closed the connection. With just two slow quotes ahead of it, the `SHIP` was accepted after 16 seconds. Behind the same twelve, `QUOTE corn 50000 20 1` was answered in 0.01 seconds.

### For the owner to decide

1. **A server that's started with too little memory for its plant listens, but answers nothing.** I saved 24,000 layers with a truck in the bay, and restarted with `STET_MEMORY` at 16 MB. `STATUS`, `STOP` and `FINISH` each had no reply in 40 seconds, and only the log said why. It warns that this limit is too small for the program. A plant that filled its own limit of 32 MB went on answering.

### What else I tried

- About 850 rounds of a move beside a truck, in bins at or near 1,000 layers, with `STOP`, `FINISH` and 137 kills. A separate model of every kilogram agreed with each move's weight, each `bin_full`, the order of the layers and each truck's cargo. No bin passed 1,000 layers.
- A disk that takes 1.5 seconds to sync, with repeats of `RECEIVE`, `SHIP` and `FINISH`, reports and `WAIT` sent meanwhile. No reply told of a change before it was saved.
- Filling 32 MB with 49,000 deliveries and their shipments. New records got `ERR down`, while reports, `STOP` and a repeated `FINISH` worked, also after a kill. A `FINISH` that searches 24 bins worked with as little as 24 MB.
- 200 callers who ask for the largest `SHIPMENT` and never read it, 3,000 callers waiting for one truck, and 20,000 requests piped behind a `WAIT`. A long piped script with a blank line still got its earlier replies.
- Small quotes and `STOP` behind slow blends, with the server held to one core and to two. They were answered at once.
- A plant that 64b798e saved partway through a move, beside a truck that was over its limit. The truck was sent off, and the move landed in order. That old build refuses to start on today's data.
- A suspended server, a hang-up signal during a move, and one plant's folder inside another's.
- README.md's example, word for word, and 600 trucks of 25 tonnes from 24 bins of ordinary loads.
