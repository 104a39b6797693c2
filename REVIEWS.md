# Reviews

## 2027-01-08, of b9e1bef

I found one minor bug, which needs over 1,000 layers in one order. I saw no panic, no jam, no truck over its limit and no weights that didn't add up.

### Bug: `FINISH` can load the whole order, though steps of 20 kg would do

Input: three bins of corn, where each layer is a delivery of its own.

- Bin 1, from the bottom: 1,001 kg at 16.01%, 1,001 at 13.99, 18 at 15, 40,000 at 16 and 40,000 at 14.
- Bins 2 and 3: 510 layers each, of 1 kg at 15.

At `--speed 1`, send `SHIP t corn 83040 15`. After its first second, when `STATUS` has `kg=100`, send `FINISH t`.

The right answer is `OK kg=2020`, or less. NOTES.md says that such a truck takes whole steps of 20 kg, and all the rest only "if no steps will do". It has 98 kg from bin 1, and 96 more steps from that bin bring it to exactly 15.00.

The program replied `OK kg=83040`, and loaded it all. With 490 layers in each of bins 2 and 3, and an order of 83,000, it replies `OK kg=2004`.

### For the owner to decide

1. **A driver who's called away may still have to take the whole order.** This is the open question in NOTES.md, and ordinary loads reach it. Bin 1 has 6,000 kg at 18% under 9,000 at 13, and bin 2 has 20,000 at 10. A second after `SHIP t corn 15000 15`, with 100 kg on the truck, `FINISH t` gets `OK kg=15000`. Just 60 kg from bin 2 would meet the limit, but only the blend's own grain is used.
2. **Where no steps will do, the search by steps can be far from the least.** In the bug's plant, give bin 1 1,005 kg at 16, 1,005 at 14, 40,000 at 16 and 40,000 at 14, and order all 83,030. `FINISH` gets `OK kg=83030`, where 2,012 would do. NOTES.md allows that.
3. **Shipping can stop before memory is full.** With `STET_MEMORY` at 48 MB, 26 MB in use and corn in 23 bins, `QUOTE corn 100000 15` waited 30 seconds and got `ERR overloaded`, with no other caller. At 33 MB, so did a quote for 25,000 kg, even after a restart. Only the log says that memory is the reason, and README.md says to send it again. A blend needs at most 22 MB, so this matters only with a small limit.
4. **A data file that's cut short after a crash opens as an earlier plant.** After `kill -9`, I cut `state.1` to half of its contents. The server started without the changes in the lost half, and logged only that it had removed 156 bytes. After a clean stop, the same cut is refused with exit code 4. This is the store's way of recovering.
5. Two gaps that the owner has already accepted behave as written. `MOVE` sent twice moves twice the grain. A tiny order can be far drier than asked: from bins at 10% and 18%, 2 kg at 17.9 comes out at 14.00.

### What else I tried

- 742 random shipments ended by `FINISH`, and 174 moves, on the built server with about 470 kills. A separate model agreed with each refusal as too wet or short, with the least weight for 131 trucks that had to top up, and with `BIN`, `GATES`, `SHIPMENT` and `DELIVERY`.
- Six callers racing with two crops for two minutes, through 60 kills. All 1,399 accepted shipments and 192 deliveries added up, and each repeated `FINISH` gave the same weight.
- Odd numbers, bytes and spacing, lines at the length limit or cut short, an HTTP request, tickets that begin alike, a piped script, and a `WAIT` of over a minute.
- A second server on the same folder, also through a link. Data files that were removed, cut, altered or replaced in use. `FINISH` while writes fail, and after they recover.
- Plants that 0f45bf4 and 64b798e saved partway through a lift and a loading. Both opened, and the truck could be sent off.
- 23,000 layers with the longest tickets and crop, loaded onto one truck through two kills. My slowest `QUOTE` took 27 seconds on a busy machine, and my slowest `FINISH` half a second.
- 300 abandoned quotes, each just small enough not to take turns. `STOP` was answered at once, and a small quote in 4 seconds.
