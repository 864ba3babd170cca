# Lost Write Finder
Finds changes that Go code makes to a temporary copy of a struct, and then throws away.
