# bendseq

Works out the flat length of a sheet metal part.
