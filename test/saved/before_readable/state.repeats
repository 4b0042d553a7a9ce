Ç#YvêŸw{mÆÔðó)Œ©MDkÏþõÀðU•­dQLé