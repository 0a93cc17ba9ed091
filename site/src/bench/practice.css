.wreck { margin: 0; padding: 0.9rem 1.1rem }
.wreck p { display: flex; align-items: center; justify-content: space-between; margin-top: 0.6rem }
.rusted { border-radius: 45% 60% 40% 55%; background: #96552b; box-shadow: 0 0 3px 3px #96552b; color: #e3b893; text-shadow: none }

/* In one column, the wreck goes above the questions about it. */
@media (width < 1000px) {
  .wreck { order: -1; justify-self: center; width: min(100%, 30rem) }
}
