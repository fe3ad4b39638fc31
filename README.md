# retip

When a species list is revised, the evolutionary trees that use the old names go out of date. retip is a command that applies the new list to tree files, in the Newick or NEXUS format, and edits them in place.

It renames tips, merges synonyms, prunes withdrawn species and removes the forks that this leaves with one child. The distances between the tips that stay don't change, and nor does the text of any branch that the list doesn't touch.

## An example

The list in example/species.csv says whether each name is accepted, merged into another or withdrawn:

    name,status,accepted_name
    Homo sapiens,accepted,
    Homo sapiens idaltu,merged,Homo sapiens
    Eoanthropus dawsoni,withdrawn,
    Pan troglodytes,accepted,
    Simia troglodytes,merged,Pan troglodytes
    Pongo pygmaeus,accepted,
    Simia satyrus,merged,Pongo pygmaeus

The tree in example/apes.nwk still has the old names:

    [Great apes, checked by hand]
    (
      (
        Eoanthropus_dawsoni:4.0, [Piltdown]
        (
          (Homo_sapiens:0.1,Homo_sapiens_idaltu:0.05[Herto skulls]):6.2,
          Simia_troglodytes:6.3
        ):2.2
      )Homininae:7.1,
      Simia_satyrus:1.50e1, [Leiden specimen]
      Pongo_pygmaeus:15.6
    )Hominidae;

From this folder, build retip and run it on a copy of that tree:

    stet release -o out/retip
    cp example/apes.nwk /tmp/apes.nwk
    out/retip example/species.csv /tmp/apes.nwk

It prints a report, with each change at its line and column in the old file:

    /tmp/apes.nwk:3:3: removed a fork that was left with one child
    /tmp/apes.nwk:3:3: moved the label Homininae to the fork that now holds its group
    /tmp/apes.nwk:4:5: removed Eoanthropus dawsoni, which is withdrawn
    /tmp/apes.nwk:4:5: removed the comment [Piltdown]
    /tmp/apes.nwk:6:7: removed a fork that was left with one child
    /tmp/apes.nwk:6:25: merged Homo sapiens idaltu into Homo sapiens
    /tmp/apes.nwk:7:7: renamed Simia troglodytes to Pan troglodytes
    /tmp/apes.nwk:10:3: renamed Simia satyrus to Pongo pygmaeus
    /tmp/apes.nwk:10:3: warning: Simia satyrus is one of 2 separate branches of Pongo pygmaeus
    /tmp/apes.nwk:11:3: warning: Pongo pygmaeus is one of 2 separate branches of Pongo pygmaeus
    1 of 1 file changed

The copy now holds this tree:

    [Great apes, checked by hand]
    (
      (
          Homo_sapiens:6.3 [Herto skulls],
          Pan_troglodytes:6.3
        )Homininae:9.3,
      Pongo_pygmaeus:1.50e1, [Leiden specimen]
      Pongo_pygmaeus:15.6
    )Hominidae;

The two names of Homo sapiens made up a whole branch, so they became one tip. The two of Pongo pygmaeus share their fork with other species, so both tips stay, and each gets a warning.

## Running it on your own trees

    retip [--dry-run] [--unlisted] [--unique] TABLE TREES...

Name the table, and then any number of tree files, each with one or more trees. **No backup is made,** and the report is the only record of the labels and comments that were removed.
- `--dry-run` prints the report and saves nothing.
- `--unlisted` names the tips that aren't on the list, which are otherwise just counted. They're left alone either way.
- `--unique` numbers renamed tips that would share a name, as [Unique names](#unique-names) describes.

The table is CSV or TSV, and may have other columns too. To rename a species, mark its old name as merged into the new one, which needs a row of its own. An underscore in a name matches a space.

| Exit code | Meaning |
|-|-|
| 0 | The run finished, with or without warnings. |
| 1 | An input is unreadable or wrong, a tree would be left empty, or a NEXUS file [is refused](#nexus-files-that-are-refused). No file was changed. |
| 2 | The command line is wrong. |
| 3 | The report couldn't be printed, so nothing was saved, or some file couldn't be saved. It's safe to run it again. |

A tree of a million tips takes 3 to 6 seconds and about 1.5 GB of memory, whatever its depth.

## Limits

- NEXUS blocks such as SPLITS and TRAITS aren't updated, so they go stale with no warning.
- Extended Newick's hybrid links, such as `#H1`, are taken for ordinary labels, so pruning can cut them.
- Names that only look alike don't match. One may have a no-break space, for instance, or an `ë` that's stored as two characters.
- A program's data, such as `[&length=1]`, stays on a branch whose length changes.
- Synonyms that were renamed while apart don't merge later, even once the tips between them are withdrawn.
- Removing very many names from a double-spaced TAXLABELS is slow. Half a million take over a minute.

## What's proved, and what's tested

Stet's compiler proves the program's main rules for every input, while a test only tries some inputs. The proofs cover single steps of the work. Reading the files, handing each step's answer to the next and writing the new text aren't proved.

These rules are **proved** of each tree as it's worked out in memory, once its tips' names and species are known:
- The total branch length between any two tips that stay is exactly what it was.
- The tips that stay are grouped as they were, with or without lengths.
- Tips merge only on a branch that has just one species left, under more than one name. One tip stays on each such branch, unless a NEXUS file holds that species' names back, and then they all stay.
- Withdrawn tips go. Any other tip stays, or merges into one of its species that stays.
- No fork is left empty, or with one child unless it had only one all along.
- A fork's label ends up on a fork with just the same surviving tips, or is set aside to be quoted in the report. That it's only set aside when no fork is free for it is only tested.
- A tip that stays gets a warning exactly when its species is listed and is apart, which means that no branch holds all of that species and no other.

These rules are **proved** of `--unique`, also in memory, for a file that declares no names:
- No renamed tip shares its name with another tip of its tree.
- A renamed tip gets a number exactly when another tip has its accepted name already, or an earlier one gets it. That it's the species' own name with the lowest free number is only tested.
- A numbered name is never on the list.
- The tree's shape and lengths are as without the option.

These rules are **proved** of the other steps:
- A length is read as exactly the number that it spells, and is refused only if it isn't a number or its last digit is over 9,999 places from the units. Lengths are added and compared exactly.
- In a table that isn't refused, each merged name leads to the accepted name at the end of its chain. Accepted and unlisted names stay, and just the withdrawn ones go. Each name keeps the spelling that was read for it.
- Of a NEXUS file's declared names, just those of species that were found to be apart are held back, and withdrawn names go. Every other name becomes one of the same species that's still declared, and no two names that stay become the same.
- The label that's chosen for a rewritten tip of a declared name is that name's key, or just the text that was settled for its first declaration. That it gets into the tree, and into a later declaration, is only tested.
- Once a block such as DATA has been found in a file, the file is refused or its text is the same. Finding the block is only tested.
- A dry run writes no file. No file is written until a new text is ready for every one of them, and its own report has been printed. A file is only ever replaced whole, and is left alone if its text is the same.

These rules are **checked on every run,** before anything is saved. If a check fails, the program stops with a panic, and no file is changed.
- Each new tree's text is read back, and has to have the shape, tip names and lengths that were worked out.
- A NEXUS file has to declare just the names and keys that were settled, none twice, with the right NTAX. Each name's first declaration has to have the text that was settled.

These checks use the program's own reader, so neither they nor the proofs cover a tree that it overlooks, as it may after a slip that isn't caught. They don't look at forks' labels, at comments, or at whether a tip's name has an underscore or a space.

The rest is **only tested.** These rules are mostly compared with a plain model, on generated trees and tables that have names that need quotes and lengths in every spelling:
- A tree's text is divided rightly into tips, forks, names and lengths, a table's rows are read, and each tip's name is looked up.
- A name's spelling is read from its first row, and gets into a renamed tip and the report.
- Just the faulty tables are refused. Every table of four names is tried, with all their chains and cycles, and so are generated notes with stray quotes.
- The right tip of a merged branch stays, and so does a fork that had one child all along.
- Labels and warnings get from memory into the new text and the printed report. The right label wins a fork, one that loses goes to the right place as a comment, and the count in a warning is right.
- Each comment stays with the same tips or is quoted, untouched text and order are kept, and a second run changes nothing.
- A fork's bracketed support stays right after its length, or goes with it and is quoted.
- A numbered name gets into the report. `--unique` leaves forks' labels, comments and warnings alone, and makes no difference where names are declared.
- A NEXUS file's declarations are read, and the species that are apart are gathered from all of its trees. The right name stays and is reported, and a tip is written as a key when it should be.
- A NEXUS file with a slip that's caught is never partly updated, and a new name doesn't run into its neighbor.
- A file is reported and counted once, however it's named.
- Trees with the same tips in a NEXUS file that declares names still have the same tips.

These rules are **only tested on examples:**
- A comment moves to the proper side of its branch, a changed branch is indented properly, and the lines and columns in the report and in errors are right.
- Every tree of a NEXUS file is found, and the files described below are refused. The text around the trees is kept, and a removed entry takes the right whitespace and comments with it.
- A kill, a power cut or a failing disk leaves a file with its old text or its new, and two runs at once don't undo each other.

## Finer points

### Spelling

A name is reported, and written in quotes, just as its own row spells it, as in `'Bacillus_A cereus'`. A NEXUS file's declarations outrank that, as described below.

### Support values in brackets

A comment is a fork's support if it follows that fork's length with nothing between, not even a space, and its whole text would be a support value as a label, as in `(A,B):0.2[95]` or `(A,B):0.2[88.5/100]`. It stays with that fork, directly after the length. If the fork goes, it goes too, and the report says `removed the comment [95]`. Any other number in brackets, such as one on a tip or after a space, is a curator's comment, and moves to the branch that replaces its own.

### Saving and links

A file is saved by replacing it, so any other hard links to it keep the old text. A symbolic link is followed. A file that's named twice is reported and counted once, under its first name, whatever path or symbolic link leads to it. Hard links count as separate files.

### Unique names

Synonyms that can't merge end up with one name, and many tree programs refuse such a tree. `--unique` numbers them in each tree, so `(Poa_exilis,Aira,Poa_annua,'Poa minor');` becomes `(Poa_annua_2,Aira,Poa_annua,'Poa annua 3');`, and the report says `renamed Poa exilis to Poa annua 2`.
- Tips that aren't renamed keep their text, even if they share a name. So the option doesn't mend a tree that an earlier run renamed without it.
- If no tip already has the accepted name, the first renamed tip that stays gets it.
- The species' other renamed tips that stay are numbered from 2, in file order.
- A number is passed over if a tip of that tree has the resulting name or is renamed to it, or if that name is on the list, whatever its status.

Matching, merging and warnings are as without the option. So to a later run, `Poa annua 2` is a name of its own: it isn't warned of as Poa annua, and isn't renamed or withdrawn with it unless the list has a row for it too. The option makes no difference to a NEXUS file that declares names.

**Don't rely on `--unique` for a bootstrap or posterior sample.** Each tree is numbered afresh, so one specimen may be `Poa_annua` in one tree and `Poa_annua_2` in the next, and different trees can become the same. Such a sample belongs in a NEXUS file that declares names, where each name is settled once for all the trees.

### NEXUS files

A file that starts with `#NEXUS` is NEXUS, and keywords may be in any case. Each `TREE name = …;` in its TREES block is updated, and all other text stays, apart from the declarations below. A new name also gets quotes if it has any of ``{}/\=*"`+-<>``. If no names are declared, the trees are otherwise treated and reported as in Newick.

Names are declared by TAXLABELS in a TAXA block, by TRANSLATE, or by both. A tip is then a TRANSLATE key, or else a declared name, and names are settled for the whole file:
- A renaming changes each declaration, and the tips that spell the name out. Keys are never renumbered. A new name gets one space wherever it would run into its neighbor.
- A name that's newly written in a tip or a later declaration has just the text of its first declaration in the saved file, quotes and all, whatever the list's spelling or the old quotes.
- A withdrawn name leaves every tree and declaration.
- A species' several names merge only if its tips are one whole branch in every tree that has any. The name that stays is the accepted one, or else the first declared, which is renamed. Its tip stays, and a tree without that tip keeps its first of the species, rewritten to stand for that name.
- Otherwise they're held back: none is renamed or merged in any tree, and each run says `kept the name A1, since A isn't one branch in every tree`.
- A removed entry takes the comments directly after it on its line, which are reported. NTAX is corrected.

Each name is reported or counted once, where it's first declared. Forks, labels, comments and warnings are reported in each tree.

A sample of 10,000 trees with 100 tips each takes about 3 seconds. Two trees with half a million declared names take 8 seconds and 1.4 GB.

### NEXUS files that are refused

In these cases, retip exits with 1, gives a line and column, and changes no file:
- The file is broken NEXUS, has no tree, or has a second TAXA or TREES block.
- NTAX is wrong, a name or key is in one list twice, or TRANSLATE has a name that TAXLABELS lacks.
- Names are declared, and a tree has an undeclared tip, or one name twice.
- A tip's new name is another name's key, and has no key of its own.
- The file would change and has a DATA, CHARACTERS, UNALIGNED, DISTANCES, SETS, ASSUMPTIONS, NOTES, MRBAYES or PAUP block, since those refer to names. The error names the block.

### Slips in a NEXUS file

Commands that retip doesn't know are passed over, so a slip could make one swallow a tree or a block. These slips are caught, and refused in the same way:
- In a TAXA or TREES block, such a command has a parenthesis, or the word TREE, UTREE, TRANSLATE, TAXLABELS or DIMENSIONS in any case, outside quotes and comments. That happens after a `# best tree` line, a TITLE with no semicolon or a no-break space. The error is at the command's start. A word is a whole run of ASCII letters, digits and underscores, so `title best tree;` is refused, but not `title best_tree;` or `title 'best tree';`.
- In any block, such a command has quoted text with a semicolon whose next word, comments aside, is END, ENDBLOCK or one of those five. That happens after a stray apostrophe, as in `title the '90s;`. The error is at the opening quote. Text that's meant, such as `'draft; tree 2'`, is refused too, and has to be reworded. An apostrophe inside a word, as in `Darwin's notes;`, opens no quote.

Other slips aren't caught, and can leave a file partly updated with no warning:
- A keyword is misspelled, as in `taxlabel A B;`, or has other letters joined to it, and its command has no parenthesis.
- A block's name is misspelled, as in `begin dta;`, or a tree is in a block other than TAXA or TREES.
- Stray text or missing semicolons hide both one block's END and the next one's BEGIN.
- A command has a stray quote, and also lacks its semicolon or is followed by stray words. That can hide the next command, up to a later quote.
- A tree's name or a list of names has a stray quote, and another on its line closes it. All between them is taken for a name.
- A stray `[` is closed by a later stray `]`, so all between them is a comment.

NOTES.md has the remaining rules, such as which tip of a merged branch stays and where labels and comments go.
