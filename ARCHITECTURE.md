# A map of the package
rootmaps.stet has every public name, and the code is in core/. A module's own tests are beside it, in a .tests file, and its lemmas are in core/proofs/.

## From frames to a table
| Files in core/ | What they do |
|-|-|
| frames | Says what a compiler may describe, and when that's sound. |
| encoding, short_form | Turn a frame into the bytes of its *description*. |
| building, descriptions, calls | The builder keeps each different description once, and which one each call has. |
| tables, address_maps | The finished table finds a description through a perfect hash table. |
| modules, saved_frames, number_lists, envelopes | In that order, they turn a table into saved bytes: its calls, each frame's lists, those lists as bytes, and the header and checksum. They also read them back. |

## From a stack to its updated roots
A stack passes through these in order. Nothing changes until the last step.

1. **scanning** shares the threads out among the cores.
2. **sections** cuts up a stack that's too deep for one core.
3. **unwinding** follows the return addresses, to find each frame's description.
4. **walking** visits those frames from the innermost outward, and keeps track of where each register was saved. It hands most frames to the vector code in **short_frames**.
5. **roots** stores the positions that the walk finds. Then sections joins its pieces up, and scanning numbers all the roots.
6. **updating** writes each root's new word, once the collector has said where its object goes.

The work is divided twice: first among the cores, and then within each core, so that it can wait for many reads at once.

| Word | Where | What it is |
|-|-|-|
| job | scanning | What one core walks in one go: some whole threads, or one section. |
| section | sections | A part of one deep stack, which is walked as if it were a thread. |
| group | scanning | The jobs that have some threads to themselves: one job of whole threads, or all the sections of one. |
| segment | unwinding | Up to 1,024 words of a stack, within one job. |
| lane | unwinding | One of the 32 cursors that a job moves in turn. Each follows one segment, and then takes another. |
| run | unwinding | The frames that a lane found in one segment. |

So a group has jobs, a job's stacks have segments, and a lane turns each segment into a run. Both a section and a segment start from a guess about where a frame ends. A wrong guess only costs time, since frames are only used once they're known to join up with those above. In short_frames, a lane is just one element of a vector.

## The heap
**heaps** has `CopyingHeap`, and **spaces** has its memory. Between steps 5 and 6 above, **tracing** finds the objects that can be reached, **copying** copies them, and **moves** works out their new addresses. They keep their sets of words in **bits**.

**threads** defines a thread and the positions of its words. **stacks** and **rules** never run: they say what a table means for a stack, and the claims are written in their terms.

## Outside core/
| Folder | What it's for |
|-|-|
| tests/ | Tests of the public calls, which `stet test` runs. Several compare the package with a plain model, such as the walk and heap in plain.tests. |
| test/ | Scripts, which `stet test --scripts` also runs. They check what only a built program shows: time, memory, real cores and the largest inputs. |
| bench/ | Benchmarks, of which collecting.stet is the main one. Its README.md has their times. |
| demo/ | A small program that prints a stack before and after a collection. |
| proofs/found/ | Proofs that took a long search, which `stet prove` saves. |

Before you commit, run `sh .ci/run`, which proves every claim and runs every test and script.
