# Where the tests are

A module's own tests are beside it, as codec/rice.tests is beside codec/rice.stet. The rest are here:

| Folder | What it's for |
|-|-|
| tests/ | Tests of the package's calls, with a file for each subject. handmotion.tests has just README.md's first example. |
| tests/helpers/ | What several tests share: generated recordings, and the plain decoder and search that the real ones are compared with. Those two look like copies on purpose, so don't merge them with the real code. |
| tests/programs/ | What the scripts build or call. `stet test` doesn't run these by itself. |
| test/ | The scripts that `stet test --scripts` runs, for what only a built program shows. Stet needs the folder to have this name. |
| slow/ | Scripts that take minutes, so nothing runs them for you. Run them from the top folder after you change the codec, its proofs or README.md's examples. |

Some scripts find code by its path or its text. test/no_wrapping.sh lists the lines that may wrap,
test/integers_only.sh names the files that may use floats, and slow/releases.sh takes README.md's
examples in order.
