.permissions { gap: 0.25rem 1.25rem }
.permissions label { gap: 0.35rem }
.initials { width: 1.6rem; height: 1.6rem }
