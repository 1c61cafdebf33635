/* Only the score is large, so that eight parts can be skimmed on a phone. */
.stats dt + dd:not(.part-score) { font-size: 1.15rem }
.stats { row-gap: 0.5rem }
.row:empty { display: none }
