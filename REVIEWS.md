# Reviews

## 2027-01-07, at 686fe80

### Bugs
The first two use this table, as `retip t.csv a.nex`:

    name,status,accepted_name
    A,accepted,
    A1,merged,A
    B,accepted,
    W,withdrawn,
    Old,merged,Poa x-y
    Poa x-y,accepted,

**1. Stray text before TREE makes the run pass over that tree without a word, and delete names that it still uses.**

    #NEXUS
    begin trees;
    translate 1 A, 2 A1, 3 B, 4 W;
    # best tree
    tree one = ((1,3),(2,4));
    tree two = ((1,2),(3,4));
    end;

- Right: refuse the file with exit code 1, as README.md says of broken NEXUS. Or else update both trees, as happens without the `#` line: A1 is held back, since it's apart from A in tree one.
- Seen: exit code 0, no warning, and `merged A1 into A`. The file is saved with `translate 1 A, 3 B;` and tree two as `(1,3)`, but tree one is still `((1,3),(2,4))`. Its tips 2 and 4 now stand for nothing, and the report doesn't say which names had those keys. That breaks rules 14, 15 and 16 of NOTES.md.
- The same happens if, in place of the `#` line, there's `title Mine` with no semicolon, or a form feed, or if `tree one` is indented with no-break spaces (U+00A0), as in pasted text. That last file looks perfectly sound.
- Where no names are declared, the tree that's passed over keeps its old and withdrawn names, also with exit code 0.

**2. A panic when a declared name touches a quoted one, and its new name needs quotes.** This is rare, and no file is changed.

    #NEXUS
    begin taxa; taxlabels 'B'Old; end;
    begin trees; tree t = (B,Old); end;

- Right: `taxlabels 'B' 'Poa x-y';`, since the program reads the list as two names, or else a refusal with a line and column.
- Seen: exit code 101, and `Panic at src/update.stet:83 "the new text doesn't declare the settled names"`. So too for `Old'B'`, and for `translate '1'Old`.

**3. Removing a long run of names from a double-spaced TAXLABELS takes quadratic time.** This is rare too.

- Input: the names s0 to s499999 with a blank line between each two, one flat tree of them all, and a table that withdraws all but the first two.
- Right: about a second, as the same file takes without the blank lines (1.2 s).
- Seen: 74 s. It's 3 s for 100,000 names and 12 s for 200,000, and twice that if the lines end in CR CR LF and are indented.

### For the owner to decide
These follow the rules as they're written, but could hurt a user. Each was tried, and ended with exit code 0.

1. **`--unique` can give a tip another species' name** (NOTES.md's second question). With `Poa sp.` and `Poa sp. 2` both accepted, and `Poa x` merged into `Poa sp.`, `(Poa_x,B,Poa_sp.);` becomes `(Poa_sp._2,B,Poa_sp.);`. Nothing says that the name is taken. A later list that withdrew `Poa sp. 2` then removed that tip. Such names are common for undescribed species, so I'd pass over the number.
2. **A numbered tip no longer follows its species.** When a later list withdraws `Poa annua`, `Poa_annua_2` stays, and is only counted as unlisted. Nor does it merge when the tips between the two are withdrawn.
3. **Other blocks that refer to names go stale with no warning.** With a SPLITS block (SplitsTree) and a TRAITS block (PopART), the first taxon was removed and both blocks were left as they were. The splits' numbers then point at other taxa. Should these stop a change, as DATA does?
4. **Two tips can come to share a name with no warning.** Without `--unique`, `((A1,A1),B);` becomes `((A,A),B);`. That had a name twice already, but a NEXUS file that declares `a` and `A1` also ends up with `a` and `A`, which are one name to readers that ignore case.
5. **A program's data stays on a branch whose length has changed.** `((A[&length=1]:1,W:1):2,B:3);` gives `A[&length=1]:3`, and the report doesn't mention that comment.
6. **A lone `*` or `NA` on a fork counts as a group's name,** and not as support. `(((A,B)*,W)Apes,C);` becomes `((A,B)* [group Apes],C);`, so the real name loses its fork. That's reported.
7. **Two ditto marks side by side are one cell to CSV,** so the rest of the row shifts left. Under `name,status,author,year,accepted_name,was`, the row `Homo,merged,",",A,B` renames Homo to B, and not to A.

### Tried with no finding
- 16,000 drawn Newick and NEXUS files against a separate model, with comments and line breaks everywhere, and keys that look like names. It compared tips, distances, TAXLABELS, NTAX, lost labels and comments, the numbers of `--unique`, and a second run.
- Tables with a byte-order mark, CR line ends, ditto marks in several rows, or no rows. Trees and blocks inside comments and quotes.
- Files that are cut short, read-only, named twice, linked, pipes, or appended to during the run, and output that's closed or full.
- 300,000 tips, trees, comments, numbered names or chained merges, each in about a second or less.
