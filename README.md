# retip

Applies a revised species list to evolutionary trees in the Newick format, and edits their files in place. It renames tips, merges synonyms, prunes withdrawn species and removes the forks that this leaves with one child. Distances between the tips that stay don't change, and nor does the text of any branch that the list doesn't touch.

## Running it

    stet release -o out/retip
    cp example/apes.nwk /tmp/apes.nwk
    out/retip example/species.csv /tmp/apes.nwk

Name the table, and then any number of tree files, each with one or more trees. `--dry-run` prints the report and saves nothing. `--unlisted` names the tips that aren't on the list, which are otherwise just counted. They're left alone either way.

The table is CSV or TSV, and may have other columns too. To rename a species, mark its old name as merged into the new one, which needs a row of its own.

    name,status,accepted_name
    Homo sapiens,accepted,
    Homo sapiens idaltu,merged,Homo sapiens
    Eoanthropus dawsoni,withdrawn,

That table turns the first of these trees into the second:

    ((Eoanthropus_dawsoni:4,((Homo_sapiens:0.1,Homo_sapiens_idaltu:0.05[Herto]):6.2,Pan:6.3):2.2)Homininae:7.1,Pongo:15.6);
    ((Homo_sapiens:6.3 [Herto],Pan:6.3)Homininae:9.3,Pongo:15.6);

The report goes to standard output, with each change at its line and column in the old file. Synonyms that aren't a whole branch are renamed but not merged, and each gets a `warning:` line. No backup is made, and the report is the only record of the labels and comments that were removed. NOTES.md has the finer rules.

| Exit code | Meaning |
|-|-|
| 0 | Done, with or without warnings. |
| 1 | An input is unreadable or wrong, or a tree would be left empty. No file was changed. |
| 2 | The command line is wrong. |
| 3 | The report couldn't be printed, so nothing was saved, or some file couldn't be saved. It's safe to run it again. |

A tree of a million tips takes about 3 seconds and 1.5 GB of memory, whatever its depth.

## What's proved, and what's tested

**Proved** of the new tree as it's worked out in memory, given each tip's species:
- The total branch length between any two tips that stay is exactly what it was.
- A tip merges only into one of the same species, on a branch that has no other species left on it.
- Withdrawn tips go. Any other tip stays, or merges into one that stays.

It's also proved that a dry run writes no file, and that no file is written until a new text is ready for every one of them.

**Checked on every run:** before anything is saved, each new tree's text is read back, and has to have the shape, tip names and lengths that were worked out.

**Only tested:**
- Reading trees, numbers and the table, finding each tip's species, and the report.
- That every merge which should happen does, and that forks left with one child go. Generated trees are compared with a plain model.
- That labels and comments move to the right place or are quoted, that untouched text and order are kept, and that a second run changes nothing.
- That a kill, a power cut or a failing disk leaves a file with its old text or its new, and that two runs at once don't undo each other.
