# The ways to begin a memo. Each letter has two, so that a secret can start with any of them.

Again,|Attention staff:|Briefly,|By the way,|Colleagues,|Come now,|Dear all,|Distressingly,

Everyone,|Evidently,|Folks,|For the record,|Greetings,|Good people,|Hello,|However it began,

Incidentally,|It seems|Just a note:|Judging by reports,|Kindly note:|Keep calm, but

Look,|Let it be known:|Mind you,|Most regrettably,|Now then,|Notice:|Oddly,|Once more,

People,|Please note:|Quick note:|Quite frankly,|Regrettably,|Reminder:|Sadly,|Strictly speaking,

Team,|To be clear,|Unfortunately,|Update:|Valued staff,|Very briefly,|Well,|With regret,

Xerox this:|X-rays confirm|Yes,|You should know|Zealous staff,|Zero fuss, but
