// All that the three files hold, once they've been checked.
import ./packed_papers { Papers }
import ./packed_payments { Payments }
import ./rules { Rules }

pub data City { rules: Rules, payments: Payments, papers: Papers }
