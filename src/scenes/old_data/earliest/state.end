
714957861 6449 19 2 2410
