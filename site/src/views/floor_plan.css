.key { width: 0.75rem; height: 0.75rem; }
.key.large { width: 1.15rem; height: 1.15rem; }
#plan { display: block; width: 100%; height: 100%; user-select: none; -webkit-user-select: none; }
.seat { cursor: pointer; }
