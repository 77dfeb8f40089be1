/* These are pressed at the tomb's door, often with a thumb. */
button, input { min-height: 2.75rem }
.check-in { display: flex; flex-wrap: wrap; align-items: end; gap: 0.5rem }
.check-in label { display: flex; align-items: center; gap: 0.5rem }
.check-in input { width: 4.5rem }
.check-in button { flex: 1 }
.check-in > :not(label, button) { flex-basis: 100% }
.checked-in { display: flex; flex-wrap: wrap; gap: 0.5rem }
.checked-in button { flex: 1 }
