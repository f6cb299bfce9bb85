# Cargo Hold by Hold

A loading table for the terminal, which shows how deep and how level a cargo ship sits, and how hard
its hull bends, after every stage of loading.
