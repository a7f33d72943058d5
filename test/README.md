# Where the tests are

`stet test` runs every .tests file, and `stet test --scripts` also runs the scripts in this folder.

| Where | What it holds |
|-|-|
| x.tests, beside x.stet | The tests of that module. Those of the whole solver are in vault.tests. |
| test/masonry/ | The tests of the masonry as a caller sees it, by subject. Its stresses are tested in masonry.tests and stone/structure.tests. |
| sparse/samples.tests | The matrices and graphs that tests share. |
| stone/blocks.tests | The meshes and joints that tests share. |
| stone/barrels.tests | The barrels and loads that tests share. |
| plain_*.tests | Slow, plain models that the code is compared with. They look like copies of it on purpose, so don't merge them with it. |

The scripts use real threads and vector instructions, which a .tests file can't.

| Script | What it checks | Recorded in |
|-|-|-|
| answers.stet | Generated systems and meshes keep their bits. | answers.txt |
| arithmetic.sh | Floats only meet `+`, `-`, `*`, `/` and `sqrt`. | |
| fill.sh | The large systems in fill/main.stet have little fill. | |
| races.stet | Racing threads change no solution, and blame the same pivot. | |
| readme.sh | The examples in README.md print what it shows. | README.md |
| reports.stet | The default nave's joints, lines and push limits keep their bits. | reports.txt |
| reports.sh | Optimized, reports.stet has the same bits with and without AVX-512, and is quick. | reports.txt |
| study.sh | src/study keeps its bits. | study.txt |
| threads.sh | src/demo has the same bits on any number of threads, and without AVX-512. | nave.txt |
