# Sewing bundle router

A library for a conveyor program in C, which sends bundles of cut cloth to sewing stations.
