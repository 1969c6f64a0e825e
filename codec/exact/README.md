# The exact format

These modules define the format with unlimited integers, and prove that it reads back. None of them
runs. The real code, in both widths, claims to give their answers.

They look like a copy of the real code because they check it. Don't merge the two, since one slip would
then change both.

Start at recordings.stet, which defines a whole recording's bytes. decoding.stet defines what any
blocks stand for, and round_trip.stet proves that the ones that were written stand for their readings.
