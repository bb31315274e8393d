// Routes bundles of cut cloth between the sewing stations of a garment floor.
