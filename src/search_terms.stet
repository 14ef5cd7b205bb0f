// What to look for in every email.
import ./own_numbers { OwnNumbers }
import ./phrases { Phrasebook }

pub data SearchTerms { phrasebook: Phrasebook, own_numbers: OwnNumbers }
