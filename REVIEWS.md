# Reviews

## 2027-01-07, at 686fe80

### Bugs
The first two use this table, as `retip t.csv a.nex`:

    name,status,accepted_name
    A,accepted,
    A1,merged,A
    B,accepted,
    W,withdrawn,
    Old,merged,Poa x-y
    Poa x-y,accepted,

**1. Stray text before TREE makes the run pass over that tree without a word, and delete names that it still uses.**

    #NEXUS
    begin trees;
    translate 1 A, 2 A1, 3 B, 4 W;
    # best tree
    tree one = ((1,3),(2,4));
    tree two = ((1,2),(3,4));
    end;

- Right: refuse the file with exit code 1, as README.md says of broken NEXUS. Or else update both trees, as happens without the `#` line: A1 is held back, since it's apart from A in tree one.
- Seen: exit code 0, no warning, and `merged A1 into A`. The file is saved with `translate 1 A, 3 B;` and tree two as `(1,3)`, but tree one is still `((1,3),(2,4))`. Its tips 2 and 4 now stand for nothing, and the report doesn't say which names had those keys. That breaks rules 14, 15 and 16 of NOTES.md.
- The same happens if, in place of the `#` line, there's `title Mine` with no semicolon, or a form feed, or if `tree one` is indented with no-break spaces (U+00A0), as in pasted text. That last file looks perfectly sound.
- Where no names are declared, the tree that's passed over keeps its old and withdrawn names, also with exit code 0.

**2. A panic when a declared name touches a quoted one, and its new name needs quotes.** This is rare, and no file is changed.

    #NEXUS
    begin taxa; taxlabels 'B'Old; end;
    begin trees; tree t = (B,Old); end;

- Right: `taxlabels 'B' 'Poa x-y';`, since the program reads the list as two names, or else a refusal with a line and column.
- Seen: exit code 101, and `Panic at src/update.stet:83 "the new text doesn't declare the settled names"`. So too for `Old'B'`, and for `translate '1'Old`.

**3. Removing a long run of names from a double-spaced TAXLABELS takes quadratic time.** This is rare too.

- Input: the names s0 to s499999 with a blank line between each two, one flat tree of them all, and a table that withdraws all but the first two.
- Right: about a second, as the same file takes without the blank lines (1.2 s).
- Seen: 74 s. It's 3 s for 100,000 names and 12 s for 200,000, and twice that if the lines end in CR CR LF and are indented.

### For the owner to decide
These follow the rules as they're written, but could hurt a user. Each was tried, and ended with exit code 0.

1. **`--unique` can give a tip another species' name** (NOTES.md's second question). With `Poa sp.` and `Poa sp. 2` both accepted, and `Poa x` merged into `Poa sp.`, `(Poa_x,B,Poa_sp.);` becomes `(Poa_sp._2,B,Poa_sp.);`. Nothing says that the name is taken. A later list that withdrew `Poa sp. 2` then removed that tip. Such names are common for undescribed species, so I'd pass over the number.
2. **A numbered tip no longer follows its species.** When a later list withdraws `Poa annua`, `Poa_annua_2` stays, and is only counted as unlisted. Nor does it merge when the tips between the two are withdrawn.
3. **Other blocks that refer to names go stale with no warning.** With a SPLITS block (SplitsTree) and a TRAITS block (PopART), the first taxon was removed and both blocks were left as they were. The splits' numbers then point at other taxa. Should these stop a change, as DATA does?
4. **Two tips can come to share a name with no warning.** Without `--unique`, `((A1,A1),B);` becomes `((A,A),B);`. That had a name twice already, but a NEXUS file that declares `a` and `A1` also ends up with `a` and `A`, which are one name to readers that ignore case.
5. **A program's data stays on a branch whose length has changed.** `((A[&length=1]:1,W:1):2,B:3);` gives `A[&length=1]:3`, and the report doesn't mention that comment.
6. **A lone `*` or `NA` on a fork counts as a group's name,** and not as support. `(((A,B)*,W)Apes,C);` becomes `((A,B)* [group Apes],C);`, so the real name loses its fork. That's reported.
7. **Two ditto marks side by side are one cell to CSV,** so the rest of the row shifts left. Under `name,status,author,year,accepted_name,was`, the row `Homo,merged,",",A,B` renames Homo to B, and not to A.

### Tried with no finding
- 16,000 drawn Newick and NEXUS files against a separate model, with comments and line breaks everywhere, and keys that look like names. It compared tips, distances, TAXLABELS, NTAX, lost labels and comments, the numbers of `--unique`, and a second run.
- Tables with a byte-order mark, CR line ends, ditto marks in several rows, or no rows. Trees and blocks inside comments and quotes.
- Files that are cut short, read-only, named twice, linked, pipes, or appended to during the run, and output that's closed or full.
- 300,000 tips, trees, comments, numbered names or chained merges, each in about a second or less.

## 2027-01-07, a second review, at 3b9621d

The code hasn't changed since the review above, so its bugs are still open, and aren't repeated here.

### Bugs
Both use the table above, as `retip t.csv a.nex`. Both need a slip in a hand-edited file, and both end with exit code 0 and no warning.

**1. An apostrophe in one block can hide a later DATA block, and the file is then changed.**

    #NEXUS
    begin remarks; Darwin's notes; end;
    begin data; dimensions ntax=3 nchar=1; matrix A 0 W 1 'B' 0; end;
    begin trees; tree t = ((A,W),B); end;

- Right: exit code 1 and no change, since rule 18 of NOTES.md says that a file with a DATA block is never changed. That's what happens with `Notes of Darwin's;` as the remark.
- Seen: the file is saved with the tree `(A,B)`, while the matrix still has W.
- The same happens with `text from the '90s;` or `source (Darwin)'s;` as the remark. It takes a quoted name, such as `'B'`, further on. A later `begin paup; outgroup 'W'; end;` is missed in the same way.

**2. Stray text in a TAXA block leaves a wrong NTAX, or names that aren't declared.** This is like the first bug above, but no tree is passed over, so a cure for that one may miss it.

    #NEXUS
    begin taxa;
    title Mine
    dimensions ntax=3;
    taxlabels A B W;
    end;
    begin trees; tree t = ((A,W),B); end;

- Right: refuse it as broken NEXUS, or else correct NTAX, as rule 14 says.
- Seen: it's saved with `dimensions ntax=3;` and `taxlabels A B;`.
- With no title, but DIMENSIONS and TAXLABELS indented by a no-break space (U+00A0), the whole block stays as it was. The tree `((A1,W),B)` becomes `(A,B)` under `taxlabels A1 B W;`, so its tip A isn't declared.

### For the owner to decide
Each of these was tried, and ended with exit code 0. Each follows a written rule, but could hurt a user. The first three need no odd input.

1. **A NEXUS tip can be spelled differently from its declaration.** retip takes the two for one name, but a program that keeps an underscore in quotes would find an undeclared tip. No such program was here to try. I'd spell a rewritten tip just as its declaration is spelled.
   - The table merges `Poa_exilis` into `Poa_annua`, and TAXLABELS has `'Poa annua' 'Poa exilis' 'Zea mays'`. It keeps `'Poa annua'`, but the tree `('Poa exilis','Zea mays')` becomes `('Poa_annua','Zea mays')`.
   - A name that's declared as `'Bacillus cereus'`, with the tip `Bacillus_cereus`, is renamed to `'Bacillus_A cereus'` in TAXLABELS and to `Bacillus_A_cereus` in the tree.
2. **`--unique` can make different trees the same.** With A1 and A2 merged into A, both `((A1,B),(A2,C));` and `((A2,B),(A1,C));` become `((A,B),(A_2,C));`. The ticket asks for numbers in each tree, but `A_2` is then not one specimen throughout a bootstrap sample, and a consensus of it would overstate the support. Should an old name get one number for the whole file?
3. **Synonyms that were once apart never merge.** `(((A1,X),A2),B);` becomes `(((A,X),A),B);`, with warnings. A later list that also withdraws X gives `((A,A),B);`, and the warnings stop. That same list turns the original into `(A,B);`.
4. **Specimens of one name do merge if a synonym is beside them.** `(((A:1,A:2):1,A1:3):1,B:4);` becomes `(A:3,B:4);`, and the report says `merged A into A`. That's rule 9, but NOTES.md also says that tips that had the same name all along don't merge. One of the two needs an exception.
5. **A comment before a removed NEXUS entry comes to read as another name's.** `[forged fossil]` on the line above W in TAXLABELS ends up above the next name. `1 A, [forgery] 2 W,` in TRANSLATE leaves the line `1 A, [forgery]`. Neither is reported. NOTES.md says that such comments stay, but rule 11 says that a kept comment is about the same tips.
6. **A fork's label may be more than a group's name.**
   - A species written on the fork of its subspecies goes with them. If W1 and W2 are withdrawn, `(((W1,W2)A,B),C);` becomes `(B,C);`, though A is accepted. The report says `removed the label A`.
   - A hybrid's link in extended Newick is cut: `((A,#H1),((B,W)#H1,C));` becomes `((A,#H1),(B [group #H1],C));`.
7. **Names that look the same may not match,** and are then only counted as unlisted. That goes for a table cell that ends in a no-break space, `ë` as one character against two, and a tip in double quotes, such as `"A1"`. The report never says that a merged or withdrawn row matched nothing.

### Tried with no finding
- 150,000 drawn Newick and NEXUS files, most with a byte or two added or dropped, such as a quote, a bracket, a NUL or a form feed. A refused file was never changed, nor was any file by a second run or an empty table. The only panics were 11 of the second bug above. In the undamaged files, no comment or group's name was lost or doubled, and the report's lines and columns were right for renamed and merged names and removed forks.
- 120 runs sent SIGKILL, SIGTERM or SIGINT at about the time that they save, and one that hit a limit on a file's size. Each left the old text or the new, and the next run cleared away a hidden file that was left.
- 500 pairs of runs at once, on one file with different tables. No change was lost without exit code 3.
- 16,000 files in one run, file names that are 255 bytes long or aren't UTF-8, a table from a pipe, and swapped arguments. A file kept its owner, mode and extended attributes.
- A table of 2 million chained merges, a 100 MB DATA block, 500,000 trees, and ladders of 200,000 forks with labels or with a length such as `1e-9999`. Each took under 5 seconds.
