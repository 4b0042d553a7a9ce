¥×Œ[4Fí`g¥•væDzS*ÞËú~'Üb,I½°o