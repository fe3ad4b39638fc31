# retip

Applies a revised species list to evolutionary trees in the Newick or NEXUS format, and edits their files in place. It renames tips, merges synonyms, prunes withdrawn species and removes the forks that this leaves with one child. Distances between the tips that stay don't change, and nor does the text of any branch that the list doesn't touch.

## Running it

    stet release -o out/retip
    cp example/apes.nwk /tmp/apes.nwk
    out/retip example/species.csv /tmp/apes.nwk

Name the table, and then any number of tree files, each with one or more trees. `--dry-run` prints the report and saves nothing. `--unlisted` names the tips that aren't on the list, which are otherwise just counted. They're left alone either way. `--unique` numbers renamed tips that would share a name.

The table is CSV or TSV, and may have other columns too. To rename a species, mark its old name as merged into the new one, which needs a row of its own. An underscore matches a space, but a name is reported, and written in quotes, just as its own row spells it, as in `'Bacillus_A cereus'`. A NEXUS file's declarations outrank that, as described below.

    name,status,accepted_name
    Homo sapiens,accepted,
    Homo sapiens idaltu,merged,Homo sapiens
    Eoanthropus dawsoni,withdrawn,

That table turns the first of these trees into the second:

    ((Eoanthropus_dawsoni:4,((Homo_sapiens:0.1,Homo_sapiens_idaltu:0.05[Herto]):6.2,Pan:6.3):2.2)Homininae:7.1,Pongo:15.6);
    ((Homo_sapiens:6.3 [Herto],Pan:6.3)Homininae:9.3,Pongo:15.6);

The report goes to standard output, with each change at its line and column in the old file. Synonyms that aren't a whole branch are renamed but not merged, and each gets a `warning:` line. No backup is made, and the report is the only record of the labels and comments that were removed. NOTES.md has the finer rules.

A comment is a fork's support if it follows that fork's length with nothing between, not even a space, and its whole text would be a support value as a label, as in `(A,B):0.2[95]` or `(A,B):0.2[88.5/100]`. It stays with that fork, directly after the length. If the fork goes, it goes too, and the report says `removed the comment [95]`. Any other number in brackets, such as one on a tip or after a space, is a curator's comment, and moves to the branch that replaces its own.

A file is saved by replacing it, so any other hard links to it keep the old text. A symbolic link is followed. A file that's named twice is reported and counted once, under its first name, whatever path or symbolic link leads to it. Hard links count as separate files.

| Exit code | Meaning |
|-|-|
| 0 | Done, with or without warnings. |
| 1 | An input is unreadable or wrong, a tree would be left empty, or a NEXUS file is past the limits below. No file was changed. |
| 2 | The command line is wrong. |
| 3 | The report couldn't be printed, so nothing was saved, or some file couldn't be saved. It's safe to run it again. |

A tree of a million tips takes 3 to 6 seconds and about 1.5 GB of memory, whatever its depth.

## Unique names

Synonyms that can't merge end up with one name, and many tree programs refuse such a tree. `--unique` numbers them in each tree, so `(Poa_exilis,Aira,Poa_annua,'Poa minor');` becomes `(Poa_annua_2,Aira,Poa_annua,'Poa annua 3');`, and the report says `renamed Poa exilis to Poa annua 2`.
- Tips that aren't renamed keep their text, even if they share a name. So the option doesn't mend a tree that an earlier run renamed without it.
- If no tip already has the accepted name, the first renamed tip that stays gets it.
- The species' other renamed tips that stay are numbered from 2, in file order.
- A number is passed over if a tip of that tree has the resulting name or is renamed to it, or if that name is on the list, whatever its status.

Matching, merging and warnings are as without the option. So to a later run, `Poa annua 2` is a name of its own: it isn't warned of as Poa annua, and isn't renamed or withdrawn with it unless the list has a row for it too. The option makes no difference to a NEXUS file that declares names.

**Don't rely on `--unique` for a bootstrap or posterior sample.** Each tree is numbered afresh, so one specimen may be `Poa_annua` in one tree and `Poa_annua_2` in the next, and different trees can become the same. Such a sample belongs in a NEXUS file that declares names, where each name is settled once for all the trees.

## NEXUS files

A file that starts with `#NEXUS` is NEXUS, and keywords may be in any case. Each `TREE name = …;` in its TREES block is updated, and all other text stays, apart from the declarations below. A new name also gets quotes if it has any of ``{}/\=*"`+-<>``. If no names are declared, the trees are otherwise treated and reported as in Newick.

Names are declared by TAXLABELS in a TAXA block, by TRANSLATE, or by both. A tip is then a TRANSLATE key, or else a declared name, and names are settled for the whole file:
- A renaming changes each declaration, and the tips that spell the name out. Keys are never renumbered. A new name gets one space wherever it would run into its neighbor.
- A name that's newly written in a tip or a later declaration has just the text of its first declaration in the saved file, quotes and all, whatever the list's spelling or the old quotes.
- A withdrawn name leaves every tree and declaration.
- A species' several names merge only if its tips are one whole branch in every tree that has any. The name that stays is the accepted one, or else the first declared, which is renamed. Its tip stays, and a tree without that tip keeps its first of the species, rewritten to stand for that name.
- Otherwise they're held back: none is renamed or merged in any tree, and each run says `kept the name A1, since A isn't one branch in every tree`.
- A removed entry takes the comments directly after it on its line, which are reported. NTAX is corrected.

Each name is reported or counted once, where it's first declared. Forks, labels, comments and warnings are reported in each tree.

**Limits.** These are refused with exit code 1 and a line and column, and no file is changed:
- Broken NEXUS, no tree, or a second TAXA or TREES block.
- A wrong NTAX, a name or key twice in one list, or a TRANSLATE name that TAXLABELS lacks.
- Where names are declared, an undeclared tip, or one name twice in a tree.
- A tip whose new name is another name's key, and has no key of its own.
- A file that would change and has a DATA, CHARACTERS, UNALIGNED, DISTANCES, SETS, ASSUMPTIONS, NOTES, MRBAYES or PAUP block, since those refer to names. The error names the block.

Names in any other block aren't updated.

**Slips.** Commands that retip doesn't know are passed over, so a slip could make one swallow a tree or a block. These slips are caught, and refused in the same way:
- In a TAXA or TREES block, such a command has a parenthesis, or the word TREE, UTREE, TRANSLATE, TAXLABELS or DIMENSIONS in any case, outside quotes and comments. That happens after a `# best tree` line, a TITLE with no semicolon or a no-break space. The error is at the command's start. A word is a whole run of ASCII letters, digits and underscores, so `title best tree;` is refused, but not `title best_tree;` or `title 'best tree';`.
- In any block, such a command has quoted text with a semicolon whose next word, comments aside, is END, ENDBLOCK or one of those five. That happens after a stray apostrophe, as in `title the '90s;`. The error is at the opening quote. Text that's meant, such as `'draft; tree 2'`, is refused too, and has to be reworded. An apostrophe inside a word, as in `Darwin's notes;`, opens no quote.

Other slips aren't caught, and can leave a file partly updated with no warning:
- A keyword that's misspelled, as in `taxlabel A B;`, or has other letters joined to it, unless its command has a parenthesis.
- A misspelled name of a block, as in `begin dta;`, or a tree in a block other than TAXA or TREES.
- Stray text or missing semicolons that hide both one block's END and the next one's BEGIN.
- A stray quote whose command also lacks its semicolon, or is followed by stray words. It can hide the next command, up to a later quote.
- A stray quote in a tree's name or a list of names, if another on its line closes it. All between them is taken for a name.
- A stray `[` that a later stray `]` closes, since all between them is a comment.

A sample of 10,000 trees with 100 tips each takes about 3 seconds. Two trees with half a million declared names take 8 seconds and 1.4 GB.

## What's proved, and what's tested

The proofs cover single steps of the work. Reading the files, handing each step's answer to the next and writing the new text aren't proved.

**Proved** of each tree as it's worked out in memory, once its tips' names and species are known:
- The total branch length between any two tips that stay is exactly what it was.
- The tips that stay are grouped as they were, with or without lengths.
- Tips merge only on a branch that has just one species left, under more than one name. One tip stays on each such branch, unless a NEXUS file holds that species' names back, and then they all stay.
- Withdrawn tips go. Any other tip stays, or merges into one of its species that stays.
- No fork is left empty, or with one child unless it had only one all along.
- A fork's label ends up on a fork with just the same surviving tips, or is set aside to be quoted in the report. That it's only set aside when no fork is free for it is only tested.
- A tip that stays gets a warning exactly when its species is listed and is apart, which means that no branch holds all of that species and no other.

**Proved** of `--unique`, also in memory, for a file that declares no names:
- No renamed tip shares its name with another tip of its tree.
- A renamed tip gets a number exactly when another tip has its accepted name already, or an earlier one gets it. That it's the species' own name with the lowest free number is only tested.
- A numbered name is never on the list.
- The tree's shape and lengths are as without the option.

**Proved** of the other steps:
- A length is read as exactly the number that it spells, and is refused only if it isn't a number or its last digit is over 9,999 places from the units. Lengths are added and compared exactly.
- In a table that isn't refused, each merged name leads to the accepted name at the end of its chain. Accepted and unlisted names stay, and just the withdrawn ones go. Each name keeps the spelling that was read for it.
- Of a NEXUS file's declared names, just those of species that were found to be apart are held back, and withdrawn names go. Every other name becomes one of the same species that's still declared, and no two names that stay become the same.
- The label that's chosen for a rewritten tip of a declared name is that name's key, or just the text that was settled for its first declaration. That it gets into the tree, and into a later declaration, is only tested.
- Once a block such as DATA has been found in a file, the file is refused or its text is the same. Finding the block is only tested.
- A dry run writes no file. No file is written until a new text is ready for every one of them, and its own report has been printed. A file is only ever replaced whole, and is left alone if its text is the same.

**Checked on every run,** before anything is saved. If a check fails, the program stops with a panic, and no file is changed.
- Each new tree's text is read back, and has to have the shape, tip names and lengths that were worked out.
- A NEXUS file has to declare just the names and keys that were settled, none twice, with the right NTAX. Each name's first declaration has to have the text that was settled.

These checks use the program's own reader, so neither they nor the proofs cover a tree that it overlooks, as it may after a slip that isn't caught. They don't look at forks' labels, at comments, or at whether a tip's name has an underscore or a space.

**Only tested,** mostly against a plain model on generated trees and tables, with names that need quotes and lengths in every spelling:
- Dividing a tree's text into tips, forks, names and lengths, reading a table's rows, and looking up each tip's name.
- That a name's spelling is read from its first row, and gets into a renamed tip and the report.
- Which tables are refused. Every table of four names is tried, with all their chains and cycles, and so are drawn notes with stray quotes.
- Which tip of a merged branch stays, and that a fork which had one child all along stays.
- That labels and warnings get from memory into the new text and the printed report, which label wins a fork, where one goes as a comment, and the count in a warning.
- That each comment stays with the same tips or is quoted, that untouched text and order are kept, and that a second run changes nothing.
- That a fork's bracketed support stays right after its length, or goes with it and is quoted.
- That a numbered name gets into the report, that `--unique` leaves forks' labels, comments and warnings alone, and that it makes no difference where names are declared.
- Reading a NEXUS file's declarations, gathering the species that are apart from all of its trees, which name stays, whether a tip is written as a key, and what's reported.
- That a NEXUS file with a slip that's caught is never partly updated, and that a new name doesn't run into its neighbor.
- That a file is reported and counted once, however it's named.
- That trees with the same tips in a NEXUS file that declares names still have the same tips.

**Only tested on examples:**
- Which side of its branch a comment moves to, how a changed branch is indented, and the lines and columns in the report and in errors.
- That every tree of a NEXUS file is found, which files are refused, that the text around their trees is kept, and the whitespace and comments that a removed entry takes.
- That a kill, a power cut or a failing disk leaves a file with its old text or its new, and that two runs at once don't undo each other.
