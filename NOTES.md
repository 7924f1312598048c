# Notes

## Open questions about the spec
- **How can a range be exact for samples that were never seen?** An overwritten sample takes its timestamp with it, and a dead logger says nothing at all. So the logger interface ties numbers to time: sample n is taken n periods after the Unix epoch, as on loggers that share a GPS clock. Loggers that count from their own start would need an adapter.
- **Is a sample "overwritten" if its logger is silent?** It may be, but the worker can't know. It says "overwritten" only on the logger's word, and "unfetched" otherwise.
- **What if the triggers never pause?** The spec makes overlapping triggers one event and sets no longest event. So an event stays in memory, and grows, until there's a pause or the worker is stopped.

## Rules that must always hold
1. Every sample in an event's window is either saved or reported missing, by logger and exact range, and never both.
2. That's so even when the worker is told to stop.
3. A sample is only called overwritten if its logger no longer has it. Any other missing sample is called unfetched.
4. Triggers whose windows overlap end up in one event, however late they're heard of, and no sample is stored twice.
5. Each logger is asked first for the wanted sample that it will overwrite first.
6. A silent logger never delays fetching from the others, and can't keep an event from being saved.
7. A sample that has been saved is never lost by a later save.
