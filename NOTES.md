# Notes

## Open questions
None. SPEC.md leaves the contact model, the glass and the jam threshold to the builder.

## Rules that must always hold
1. Sorting never loses or duplicates a grain.
2. The grid finds exactly the touching pairs that checking every pair would, each once, even when
   different cells share a hash bucket.
3. The same seed gives the same report, on any number of cores.
4. A pour is called jammed only when its flow has stopped with sand still above the neck, and
   drained only when none is left there. Every pour ends as one or the other.
5. Sand stays inside the glass, and never gains energy from nowhere.
6. A step allocates nothing, and its time grows in line with the number of grains.
