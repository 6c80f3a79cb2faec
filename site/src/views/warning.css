/* The border is only seen with forced colors, which take the background away. */
p {
  margin: 0;
  padding: 0.1rem 0.5rem;
  border: 1px solid transparent;
  border-radius: 0.4rem;
  color: #6e1d15;
  background: #f3d5c8;
}

.unopened { padding-block: 0.4rem; font-size: 0.875rem; line-height: 1.3; }
