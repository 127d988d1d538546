.shared { display: inline-block; width: 2.6rem; padding: 0.2rem 0; border-radius: 5px; font-weight: 600; text-align: center }
.shared.muted { font-weight: 400 }

@media print {
  .shared { width: 2rem }
}
