name,status,accepted_name
Homo sapiens,accepted,
Homo sapiens idaltu,merged,Homo sapiens
Eoanthropus dawsoni,withdrawn,
Pan troglodytes,accepted,
Simia troglodytes,merged,Pan troglodytes
Pongo pygmaeus,accepted,
Simia satyrus,merged,Pongo pygmaeus
