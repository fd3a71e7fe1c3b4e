# Benchmarks
These times are from one machine with four cores.

## Collecting
Run `stet build bench/collecting.stet -o tmp/collecting && tmp/collecting 200`. That builds a table of 210,000 calls and looks up a million addresses. Then it collects 201 threads and 50,000 live objects, 200 times with `CopyingHeap` and 200 times with a collector of its own.

| Job | Time |
|-|-|
| Adding the calls and building the table, which has 3.8 MB | 90 ms |
| `has` | 35 ns |
| `describe` | 250 ns |
| `collect` | 4.6 ms |
| `update_roots`, with all of the caller's collector | 6.7 ms |
| The whole run | 3.9 s, in 41 MB |
| The whole run on one core | 5.6 s, in 32 MB |

`tmp/collecting 200000 tiny` times a stack of five frames, which `collect` handles in 2 us. `tmp/collecting 100 unusual` times large frames and objects, and deep_stack.stet times one very deep stack.

## Modules
modules.stet times 200 modules of 1,000 calls. Loading them and building takes about 25 ms if they have 9,000 descriptions, and 65 ms if they have 160,000. Saving the whole table takes 15 to 55 ms. With 200,000 modules of one call, loading and building takes about 100 ms, against 48 ms for adding their calls singly and building.

test/unloading.stet unloads 40,000 modules of 10 calls one at a time, which takes 30 to 90 ms in all, in any order.
