
901887340 5806 23 2 2529
