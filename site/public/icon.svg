<svg xmlns="http://www.w3.org/2000/svg" viewBox="-32 -32 64 64"><path d="M-7-4Q-7-22 6-30Q2-16 7-4L0 2Z" fill="#ff938a" transform="rotate(0.0)"/><path d="M-7-4Q-7-22 6-30Q2-16 7-4L0 2Z" fill="#e9ad43" transform="rotate(51.4)"/><path d="M-7-4Q-7-22 6-30Q2-16 7-4L0 2Z" fill="#9dc865" transform="rotate(102.9)"/><path d="M-7-4Q-7-22 6-30Q2-16 7-4L0 2Z" fill="#2bd2b9" transform="rotate(154.3)"/><path d="M-7-4Q-7-22 6-30Q2-16 7-4L0 2Z" fill="#48c4ff" transform="rotate(205.7)"/><path d="M-7-4Q-7-22 6-30Q2-16 7-4L0 2Z" fill="#aaadff" transform="rotate(257.1)"/><path d="M-7-4Q-7-22 6-30Q2-16 7-4L0 2Z" fill="#e995dc" transform="rotate(308.6)"/><circle r="7" fill="#fff6e4"/></svg>
