.pen { position: absolute; inset: 0; outline: none; cursor: cell; }

.nib { position: absolute; inset-block: 1px; width: 3.125%; translate: -50%; border-radius: 5px; scroll-margin-inline: 9rem; }
.pen:focus .nib { border: 1.5px solid var(--cream); }
